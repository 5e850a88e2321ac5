// The server's own code can't do this, but rules.tests has to.
pub fn remove_mentor(edit db: State, id: Str) { db.mentors.remove(id) }
