// Ranks the changes that could be suggested for one reason. The plan has the last word on whether a
// change is safe, so a mistake here could only give worse advice.
import parallel
import unicode
import ./changes {
  Change, Site, apply, binding_at, changes_at, is_destructive, keys_to_avoid, weakness_at,
}
import ./intents { all_intents }
import ./keyboard { Keyboard, KeyId }
import ./plan { Plan, Reason }
import ./risks { Hazard, risks_if_no_worse, score_in, shortfall }
import ./search { IntentId }

pub type Candidate {
  change: Change,
  disturbed: List<Hazard>,  // The only risks that it could mend.
  could_mend: i128,         // Their shortfall, which is what it would mend if it ended them all.

  // The rest are in order of how much they matter.
  is_partial: Bool,  // The accident gets harder, but is still too easy.
  adds_press: Bool,
  is_named: Bool,       // The key is one like esc, which may already mean something to the person.
  mends: i128? = none,  // What it really takes off the shortfall, once that has been measured.
  moves_harm: Bool,     // It makes a key destructive, which an old habit may still reach for.
  is_symbol: Bool,      // Letters and digits are easier to remember.
  clearance: F64,       // How far the key is from the nearest that it should avoid.
  position: Size = 0,   // Among those tried, which settles a tie.
}

// The least comes first. Until a candidate is measured, it has the best rank that it might earn.
fn Candidate.rank(self) -> (Bool, Bool, Bool, i128, Bool, Bool, F64, Size) {
  at_best = @mends else @could_mend
  (@is_partial, @adds_press, @is_named, -at_best, @moves_harm, @is_symbol, -@clearance, @position)
}

fn clearance(keyboard: Keyboard, key: KeyId, avoided: Set<KeyId>) -> F64 {
  var nearest = F64.infinity()
  for other in avoided { nearest = min(nearest, keyboard.distance(key, other)) }
  nearest
}

// Returns none for a change that isn't allowed, doesn't help, or is seen to hurt.
fn assess(plan: Plan, change: Change, reason: Reason, avoided: Set<KeyId>) -> Candidate? {
  changed = try apply(plan.changed, change)
  if reason is :weak_yes(site) and weakness_at(changed, site) is not none { return none }

  disturbed = plan.risk_index.disturbed(changed, change.site.command).keys()

  // Most changes don't help, and it takes a search from one intent at most to see that.
  var is_partial = false
  if reason is :accident(hazard) {
    if not disturbed.has(hazard) { return none }
    own_risks = try risks_if_no_worse(plan.risks, changed, [hazard.intent])
    if score_in(own_risks, hazard) == score_in(plan.risks, hazard) { return none }
    is_partial = own_risks.has(hazard)
  }

  name = changed.keyboard.name(change.new_key).char_list()
  Candidate {
    change,
    disturbed,
    could_mend: shortfall(plan.risks, disturbed, changed.safe),
    is_partial,
    adds_press: change.keys.size > binding_at(plan.changed, change.site).keys.size,
    is_named: name.size > 1,
    moves_harm: is_destructive(changed, change.site),
    is_symbol: not name.all(c => unicode.is_letter(c) or unicode.is_digit(c)),
    clearance: clearance(changed.keyboard, change.new_key, avoided),
  }
}

// The changes at these sites that may help, for `take_best` to choose from.
pub fn candidates_for(plan: Plan, reason: Reason, sites: [Site]) -> List<Candidate> {
  var candidates = List<Candidate>()
  for site in sites {
    // Changing each line at most once keeps the suggestions easy to follow, and makes them end.
    if plan.suggestions.any(earlier => earlier.change.site == site) { continue }

    avoided = keys_to_avoid(plan.changed, site)
    changes = changes_at(plan.changed, site)
    assessed = parallel.map(changes, change => assess(plan, change, reason, avoided))
    candidates.append(assessed.filter_map(candidate => candidate))
  }

  for at, edit candidate in candidates { candidate.position = at }
  candidates
}

// Finds how much a change really mends, or returns none if that shows it to make something worse.
fn measure(plan: Plan, candidate: Candidate) -> Candidate? {
  if candidate.mends is not none { return candidate }

  changed = apply(plan.changed, candidate.change) else panic("a candidate's change is allowed")

  // The changed command's own intents are the likeliest to get worse, so they go first.
  var intents = Set<IntentId>()
  for id, intent in all_intents(changed) {
    if intent.command == candidate.change.site.command { intents.add(id) }
  }

  intents.extend(candidate.disturbed.map(hazard => hazard.intent))
  risks = try risks_if_no_worse(plan.risks, changed, intents.keys())
  left = shortfall(risks, candidate.disturbed, changed.safe)
  Candidate { ..candidate, mends: candidate.could_mend - left }
}

// This only sets how the work is shared among the cores.
const measured_at_once = 4

// Takes out the best candidate. Measuring one is slow, and can only lower its rank, so most are
// never measured.
pub fn take_best(plan: Plan, edit candidates: List<Candidate>) -> Change? {
  loop {
    candidates.sort_by(candidate => candidate.rank())
    if (try candidates.first()).mends is not none { return candidates.remove(0).change }

    leaders = parallel.map(candidates.first_items(measured_at_once), each => measure(plan, each))
    candidates.remove_range(0, leaders.size)
    candidates.append(leaders.filter_map(candidate => candidate))
  }
}
