// Decides whether a set passes the check.
import ./accident { Accident }
import ./definition { Definition }
import ./protection { has_protection, is_protected }
import ./ways { Way, none_is_missed }

pub fn is_too_easy(definition: Definition, accident: Accident) -> Bool {
  accident.score < definition.safe
}

pub fn too_easy_count(definition: Definition, accidents: [Accident]) -> Int {
  accidents.count(accident => is_too_easy(definition, accident))
}

pub fn weak_count(definition: Definition) -> Int {
  definition.commands.count(
    command => command.confirmation is not none and not is_protected(definition.profile, command)
  )
}

// What an all-clear means: no slips that cost less than the safe score do harm, and every
// confirmation is protection.
pub spec fn is_safe(definition: Definition) -> Bool {
  every way: Way {
    if way.score(definition) is some(score) { score >= definition.safe }
  }
    and every command in definition.commands {
      command.confirmation is none or has_protection(definition.profile, command)
    }
}

pub fn is_all_clear(definition: Definition, accidents: [Accident]) -> Bool {
  proved require none_is_missed(definition, accidents)

  claim if result { is_safe(definition) }

  // It's only withheld for a reason that the report gives.
  claim result
    or any accident in accidents { accident.score < definition.safe }
    or any command in definition.commands {
      command.confirmation is not none and not is_protected(definition.profile, command)
    }

  too_easy_count(definition, accidents) == 0 and weak_count(definition) == 0
}
