// Someone's waits, the requests that they've sent, and those they've received if they're a mentor.
import widgets/tabs
import ../../src/conversations { Conversation }
import ../../src/waiting { OwnWait }
import ./answer_dialog { AnswerDialog }
import ./conversation_card { ConversationCard, Side }
import ./layout { Shell }
import ./wait_card { WaitCard }

view ConversationsScreen(edit side: Side? = none) at "/conversations" in Shell {
  live mine = await Server.conversations.mine()
  live waits = await Server.waiting.mine()

  // This is a var, so that a request that arrives later doesn't switch the tab.
  var first_side: Side = if @mine.received.is_empty() and @mine.held == 0 {
    :member
  } else {
    :mentor
  }

  live shown_side = @side else @first_side

  <title>"Conversations"</title>
  <header><h1>"Conversations"</h1></header>
  if not @waits.is_empty() { <Waits waits={@waits}/> }
  if @mine.places is some(places) {
    <tabs.Tabs
      id="sides"
      aria-label="Your part"
      items={Side.all}
      selected={@shown_side}
      on.select={@side = value}
    >
      view label(tab) { {tab.label} }
    </tabs.Tabs>
    <tabs.Panel id="sides">
      match @shown_side {
        :mentor => <Received conversations={@mine.received} places={places} held={@mine.held}/>
        :member => <Sent conversations={@mine.sent}/>
      }
    </tabs.Panel>
  } else {
    <Sent conversations={@mine.sent}/>
  }
}

view Waits(waits: List<OwnWait>) {
  <div class="stack waits">
    <h2>"Moves that you're waiting for"</h2>
    for wait in waits key wait.move {
      <WaitCard wait={wait}>
        <a class="button primary" href="/?from={wait.move.from_id}&to={wait.move.to_id}">
          "See their route and ask"
        </a>
      </WaitCard>
    }
  </div>
}

view Sent(conversations: List<Conversation>) {
  if conversations.is_empty() {
    <div class="empty">
      <p>"You haven't asked anyone for a conversation yet."</p>
      <a class="button primary" href="/">"Find a mentor"</a>
    </div>
  }
  <Groups conversations={conversations} side={:member}/>
}

view Received(conversations: List<Conversation>, places: Int, held: Int) {
  live taken = conversations.count(it => it.status is :accepted)

  <div class="row places">
    <span class="seats" aria-hidden="true">
      for place in 0..places {
        <span class.taken={place < @taken} class.held={@taken <= place < @taken + held}></span>
      }
    </span>
    <b>"{@taken} of {places.with_noun("place", "places")} taken"</b>
    if held > 0 {
      <span>
        "{held} held for {if held == 1 { "a waiting member" } else { "waiting members" }}"
      </span>
    }
    <a class="end" href="/career">"Change your number of mentees"</a>
  </div>
  if conversations.is_empty() {
    <p class="empty">"Nobody has asked you yet."</p>
  }
  <Groups conversations={conversations} side={:mentor} is_full={@taken >= places}/>
}

table Group | title: Str {
  waiting   | "Waiting for an answer"
  under_way | "Under way"
  closed    | "Earlier"
}

table group_of(status: conversations.Status) -> Group {
  :waiting  => :waiting
  :accepted => :under_way
  else      => :closed
}

// This has the request's id and not a copy of it, so that the dialog follows a change of name.
data Answering { id: Text, is_accepting: Bool }

view Groups(conversations: List<Conversation>, side: Side, is_full: Bool = false) {
  var answering: Answering? = none

  for group in Group.all {
    members = conversations.filter(it => group_of(it.status) == group)
    if members.is_empty() { continue }
    <div class="stack part" id={group.name}>
      <h2>{group.title}</h2>
      <ul class="cards">
        for conversation in members {
          <ConversationCard
            conversation={conversation}
            side={side}
            is_full={is_full}
            on.answer={@answering = Answering { id: conversation.id, is_accepting: value }}
          />
        }
      </ul>
    </div>
  }
  if @answering is some(answering)
      and conversations.first_where(it => it.id == answering.id) is some(conversation) {
    <AnswerDialog
      conversation={conversation}
      is_accepting={answering.is_accepting}
      on.close={@answering = none}
    />
  }
}
