// How the keeper is shown a member.
import ../../src/people { Person }

// The address comes first, since it has been confirmed, and a name is whatever they typed.
pub fn label(people: [Person], member_id: Str) -> Text {
  // The list of people can be a moment behind the screen's other queries.
  person = people.first_where(it => it.id == member_id) else return "a new member"
  "{person.email} ({person.name})"
}

// For a screen that members see too, so that only the keeper's asks for the list.
pub view MemberLabel(member_id: Str) {
  live people = Server.people.list()

  if @people is some(everyone) { "{label(everyone, member_id)}" }
}
