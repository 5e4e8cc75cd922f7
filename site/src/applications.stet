// The people who are waiting for an organizer to put them on a team.
import calls
import ../../src/crew { Application }
import ../../src/people { Person }
import ../../src/teams { ListedTeam }

pub view Applications(everyone: List<Person>) {
  if everyone.all(person => person.applied_to is none) { return }
  <section class="card stack">
    <h2>"Asking to join a team"</h2>
    <ul class="list">
      for person in everyone {
        team = person.applied_to else continue
        <ApplicationRow person={person} team={team}/>
      }
    </ul>
  </section>
}

// If they ask for another team while this is showing, the next press is stopped to say so.
view ApplicationRow(person: Person, team: ListedTeam) {
  live decision = calls.deciding_on(Application { person_id: person.id, team_id: team.id })

  <li class="application">
    <div>"{person.name} asks to join {team.name}"<small class="whole">{person.email}</small></div>
    <button
      aria-label="Decline {person.email}"
      on.click={await Server.crew.decline(@decision.seen)}
    >
      "Decline"
    </button>
    <button aria-label="Accept {person.email}" on.click={await Server.crew.accept(@decision.seen)}>
      "Accept"
    </button>
  </li>
}
