// The requests that someone has sent and received, as they're shown to that person.
import server/backend { User }
import ./access
import ./account
import ./contacts { ContactDetails }
import ./job_types
import ./state { Request, State }

pub type Status = state.Status

// `name` and `contact` are the other person's.
pub data Conversation {
  key id: Text,
  name: Text,
  contact: ContactDetails?,
  move: job_types.NamedMove,
  status: Status,
  changed_at: Moment,
  question: Text,
  reply: Text,
}

// Each list has the newest request first. `places` is none for someone who isn't a mentor.
pub data Conversations { sent: List<Conversation>, received: List<Conversation>, places: Int? }

export query mine(user: User, db: State) -> Conversations {
  Conversations {
    sent: describe_all(db, user, access.sent_requests(db, user)),
    received: describe_all(db, user, access.received_requests(db, user)),
    places: access.own_mentor(db, user)?.places,
  }
}

// How many requests are waiting for this user's answer.
export query waiting_count(user: User, db: State) -> Int {
  access.received_requests(db, user).count(((_, request)) => request.status is :waiting)
}

fn describe_all(db: State, user: User, requests: [(Text, Request)]) -> List<Conversation> {
  requests.reversed().map(((id, request)) => {
    messages = access.messages(db, user, id) else panic("a request is saved with its messages")
    Conversation {
      id,
      name: account.name_of(db, request.other_person(user.id)),
      contact: access.shared_contact(db, user, id).map(contact => contacts.details_of(contact)),
      move: job_types.named_move(db, request.from, request.to),
      status: request.status,
      changed_at: request.changed_at,
      question: messages.question,
      reply: messages.reply,
    }
  })
}
