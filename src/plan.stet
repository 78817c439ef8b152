// The changes that are suggested, and the proof that they're safe. Each is judged by searching
// again with it and all the earlier ones made, so they're safe together, and not just one at a
// time. That holds whichever changes are proposed, and in whatever order.
import ./changes { Change, Site, apply, are_no_weaker, leave_kept_alone }
import ./definition { Definition, have_no_clash }
import ./habits { makes_a_habit_harmful, spares_habits }
import ./protection { has_protection }
import ./risk_index { RiskIndex }
import ./risks {
  Hazard, Risks, account_for, are_real, every_intent, is_no_riskier, risks_if_no_worse, risks_of,
}

// What a change is meant to mend.
pub type Reason = weak_yes(Site) | accident(Hazard)

pub data Suggestion { change: Change, reason: Reason, too_easy_before: Int, too_easy_after: Int }

// The definition after these changes are made in order, or none if one of them isn't allowed.
pub spec fn after_following(original: Definition, suggestions: [Suggestion]) -> Definition? {
  claim if result is some(changed) { identical(changed.profile, original.profile) }
  claim if result is some(changed) { is_no_riskier(changed, original) }
  claim if result is some(changed) {
    are_no_weaker(original.profile, changed.commands, original.commands)
  }

  claim if result is some(changed) { leave_kept_alone(changed.commands, original.commands) }
  claim if result is some(changed) and have_no_clash(original.commands) {
    have_no_clash(changed.commands)
  }

  claim if result is some(changed) and suggestions.size > 0 { spares_habits(changed, original) }

  last = suggestions.last() else return original
  before = try after_following(original, suggestions[..suggestions.size - 1])
  after = try apply(before, last.change)
  if is_no_riskier(after, before) and spares_habits(after, original) { after } else { none }
}

pub type Plan {
  pub readonly original: Definition,
  pub readonly changed: Definition,  // With all the suggestions followed.
  pub readonly suggestions: List<Suggestion> = [],
  pub readonly risks: Risks,  // Those that are left in `changed`.
  pub readonly risk_index: RiskIndex,
}
  claim after_following(@original, @suggestions) is some(followed) and identical(followed, @changed)
  claim are_real(@risks, @changed)
  claim every hazard: Hazard { account_for(@risks, @changed, hazard) }

// This searches for itself, since the report's accidents come without their routes, and without the
// proof that the claims above need. It stops at the safe score, so it's the quicker of the two.
pub fn Plan.new(original: Definition) -> Plan {
  claim identical(result.original, original)

  risks = risks_of(original)
  Plan { original, changed: original, risks, risk_index: RiskIndex(original, risks) }
}

pub fn Plan.too_easy_count(self) -> Int { @risks.size }

// Suggests the change, or returns false if it isn't allowed or makes something worse.
pub fn Plan.add_if_safe(edit self, change: Change, reason: Reason) -> Bool {
  claim identical(@original, old @original)

  changed = apply(@changed, change) else return false
  if makes_a_habit_harmful(changed, @original) { return false }

  risks = risks_if_no_worse(@risks, changed, every_intent(changed)) else return false
  prove every hazard: Hazard { account_for(risks, changed, hazard) }
  prove are_real(risks, @changed)
  prove is_no_riskier(changed, @changed)
  @suggestions.push(Suggestion {
    change,
    reason,
    too_easy_before: @risks.size,
    too_easy_after: risks.size,
  })

  @risk_index = RiskIndex(changed, risks)
  @changed = changed
  @risks = risks
  true
}

// However many of the suggestions the helper has followed, no keys clash, no accident has become
// too easy or easier still, and every confirmation that was protection still is.
pub proof fn following_is_safe(plan: Plan, count: Size) {
  require have_no_clash(plan.original.commands), count <= plan.suggestions.size

  claim after_following(plan.original, plan.suggestions[..count]) is some(changed)
    and have_no_clash(changed.commands)
    and is_no_riskier(changed, plan.original)
    and are_no_weaker(changed.profile, changed.commands, plan.original.commands)
    and every at, command in plan.original.commands {
      if has_protection(plan.original.profile, command) {
        has_protection(changed.profile, changed.commands[at])
      }
    }
}

// However many of the suggestions the helper has followed, each kept command is as it was.
pub proof fn following_leaves_kept_alone(plan: Plan, count: Size) {
  require have_no_clash(plan.original.commands), count <= plan.suggestions.size

  claim after_following(plan.original, plan.suggestions[..count]) is some(changed)
    and leave_kept_alone(changed.commands, plan.original.commands)

  following_is_safe(plan, count)
}

// After each suggestion, typing a command as the checked file has it does no harm that wasn't
// meant.
pub proof fn following_spares_habits(plan: Plan, count: Size) {
  require have_no_clash(plan.original.commands), 1 <= count <= plan.suggestions.size

  claim after_following(plan.original, plan.suggestions[..count]) is some(changed)
    and spares_habits(changed, plan.original)

  following_is_safe(plan, count)
}
