// The people who are waiting for an organizer to put them on a team.
import ../../src/crew
import ../../src/people { Person }

pub view Applications(everyone: List<Person>) {
  if everyone.all(person => person.applied_to is none) { return }
  <section class="card stack">
    <h2>"Asking to join a team"</h2>
    <ul class="list">
      for person in everyone {
        team = person.applied_to else continue
        <li>
          <div>"{person.name} asks to join {team.name}"<small>{person.email}</small></div>
          <button
            aria-label="Decline {person.email}"
            on.click={await Server.crew.decline(person.id)}
          >
            "Decline"
          </button>
          <button
            aria-label="Accept {person.email}"
            on.click={await Server.crew.assign(person.id, team.id)}
          >
            "Accept"
          </button>
        </li>
      }
    </ul>
  </section>
}
