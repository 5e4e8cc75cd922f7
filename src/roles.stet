// Each account has one role, which is saved as its rank (`user.role`). An export that takes `Staff`
// in place of `User` refuses anyone whose rank is below a referee's.
import calls

pub type Role = participant | referee | organizer

// The gap is for roles that you add later, since a saved rank can't change its meaning.
pub table Role.rank(self) -> Int {
  :participant => 0
  :referee     => 1
  :organizer   => 5
}

pub fn with_rank(rank: Int) -> Role {
  Role.all.filter(role => role.rank() <= rank).max_by(role => role.rank()) else :participant
}

pub fn check_at_least(rank: Int, least: Role) {
  if rank < least.rank() { fail calls.forbidden("You aren't allowed to do that.") }
}

// The officials are the referees and the organizers.
pub fn is_official(rank: Int) -> Bool { rank >= Role.referee.rank() }
pub fn is_organizer(rank: Int) -> Bool { rank >= Role.organizer.rank() }

// The rules and the mutations both call those, so no rule's proof would notice a mistake in them.
claim every role: Role {
  is_official(role.rank()) == (role is (:referee | :organizer))
    and is_organizer(role.rank()) == (role is :organizer)
}
