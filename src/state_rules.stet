// Names each rule in rules.stet, and applies it to every change.
part of state

pub State is saved_state.Stored {
  keeps_members = true
  keeps_jobs = true
  staff_role = Role.coordinator.rank()  // The lowest rank for an export that takes `Staff`.

  // This runs after every change. If a rule is broken, nothing is saved. Each `proved require` has
  // `stet prove` show that no mutation can break its rule, including one that's added later.
  fn rules(before: State, after: State, edit tx: saved_state.Tx) {
    // A new table won't compile until it's listed here, as a reminder to give it a rule.
    State {
      names: _,
      contacts: _,
      job_types: _,
      suggestions: _,
      mentors: _,
      requests: _,
      messages: _,
      confirmed_names: _,
      waits: _,
      offer_mails: _,
    } = after

    own_name = tx.keeps_rule(
      "only an admin can set someone else's name",
      rules.only_own_name(before, after, tx),
    )
    proved require own_name

    confirmed_by_admin = tx.keeps_rule(
      "only an admin confirms a name, or takes that back",
      rules.names_confirmed_by_admin(before, after, tx),
    )
    proved require confirmed_by_admin

    own_contact = tx.keeps_rule(
      "only their owner changes contact details",
      rules.only_own_contact(before, after, tx),
    )
    proved require own_contact

    by_coordinator = tx.keeps_rule(
      "only a coordinator changes the job types",
      rules.types_by_coordinator(before, after, tx),
    )
    proved require by_coordinator

    types_stay = tx.keeps_rule("a job type is never deleted", rules.no_type_deleted(before, after))
    proved require types_stay

    tx.guard_rule("no two job types have the same name", rules.type_names_differ(before, after))

    own_suggestions = tx.keeps_rule(
      "a member only adds suggestions, in their own name",
      rules.only_own_suggestions(before, after, tx),
    )
    proved require own_suggestions

    own_profile = tx.keeps_rule(
      "only a mentor changes their own profile",
      rules.only_own_profile(before, after, tx),
    )
    proved require own_profile

    known_types = tx.keeps_rule(
      "a career uses only job types from the list",
      rules.careers_use_known_types(before, after),
    )
    proved require known_types

    fair_asking = tx.keeps_rule(
      "a member asks in their own name, of someone else who made the move",
      rules.requests_begin_fairly(before, after, tx),
    )
    proved require fair_asking

    mentor_available = tx.keeps_rule(
      "a mentor isn't asked while on a break or full, or for a place that's held for another",
      rules.only_available_mentors_asked(before, after),
    )
    proved require mentor_available

    fair_changes = tx.keeps_rule(
      "a request only moves forward, and by the right person, who may undo a finish once",
      rules.requests_change_fairly(before, after, tx),
    )
    proved require fair_changes

    last_word = tx.keeps_rule(
      "an undo overrides no later request between the same two people",
      rules.only_latest_resumed(before, after),
    )
    proved require last_word

    true_times = tx.keeps_rule(
      "a request has the times when it was made and last changed",
      rules.requests_have_true_times(before, after, tx),
    )
    proved require true_times

    own_messages = tx.keeps_rule(
      "each person in a request writes their own message, once",
      rules.only_own_messages(before, after, tx),
    )
    proved require own_messages

    fair_joining = tx.keeps_rule(
      "a member waits in their own name, for up to five moves between known jobs",
      rules.waits_begin_fairly(before, after, tx),
    )
    proved require fair_joining

    turns_kept = tx.keeps_rule(
      "a wait keeps its turn until there's a reason for it to end",
      rules.waits_keep_their_turn(before, after, tx),
    )
    proved require turns_kept

    holds_fit = tx.keeps_rule(
      "a mentor's mentees and held places together fit their number",
      rules.holds_within_places(before, after),
    )
    proved require holds_fit

    holds_respected = tx.keeps_rule(
      "no member takes a place that's held for another",
      rules.no_held_place_taken(before, after, tx),
    )
    proved require holds_respected

    tx.guard_rule(
      "the quiet time after an offer's mail is never cut short",
      rules.quiet_times_last(before, after, tx),
    )

    // This needs no guard here, since `open_pair` is a unique index.
    if not tx.skips_proof {
      proved require if rules.one_open_request_each(before) { rules.one_open_request_each(after) }
    }
  }

  // This runs after every change too, and a new release tests it on the rows that it starts with.
  fn invariants(before: State, after: State, edit checks: saved_state.Checks) {
    within_places = checks.keeps_rule(
      "no mentor has more mentees than they stated",
      rules.within_places(before, after),
    )
    proved require within_places

    same_names = checks.keeps_rule(
      "a confirmation is of the name that the account has now",
      rules.confirmations_match_names(before, after),
    )
    proved require same_names

    with_rows = checks.keeps_rule(
      "a request comes with its messages, and with a way to reach each person",
      rules.requests_come_with_rows(before, after),
    )
    proved require with_rows

    rows_stay = checks.keeps_rule(
      "a private row stays under its owner's id",
      rules.private_rows_stay(before, after),
    )
    proved require rows_stay

    // The first of these is only a step toward the second.
    proved require if rules.are_under_owners(before) and checks.have_passed() {
      rules.are_under_owners(after)
    }

    proved require if rules.has_rows_for_requests(before) and checks.have_passed() {
      rules.has_rows_for_requests(after)
    }
  }
}
