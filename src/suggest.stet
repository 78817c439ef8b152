// Chooses replacement keys. Each change is judged by searching again with it and all the earlier
// ones made, so the suggestions are safe together, and not just one at a time.
import parallel
import unicode
import ./accident { Accident }
import ./changes {
  Change, Site, all_sites, apply, are_no_weaker, binding_at, changes_at, is_destructive,
  keys_to_avoid, leave_kept_alone, sites_of, weakness_at,
}
import ./definition { CommandId, Definition, have_no_clash }
import ./habits { makes_a_habit_harmful, spares_habits }
import ./intents { all_intents }
import ./keyboard { Keyboard, KeyId }
import ./protection { has_protection }
import ./risk_index { RiskIndex }
import ./risks {
  Hazard, Risks, account_for, are_real, every_intent, is_no_riskier, risks_if_no_worse, risks_of,
  score_in, shortfall,
}
import ./search { IntentId }

pub type Reason = weak_yes(Site) | accident(Hazard)

pub data Suggestion { change: Change, reason: Reason, too_easy_before: Int, too_easy_after: Int }

// The definition after these changes are made in order, or none if one of them isn't allowed.
pub spec fn after_following(original: Definition, suggestions: [Suggestion]) -> Definition? {
  claim if result is some(changed) { identical(changed.profile, original.profile) }
  claim if result is some(changed) { is_no_riskier(changed, original) }
  claim if result is some(changed) {
    are_no_weaker(original.profile, changed.commands, original.commands)
  }

  claim if result is some(changed) { leave_kept_alone(changed.commands, original.commands) }
  claim if result is some(changed) and have_no_clash(original.commands) {
    have_no_clash(changed.commands)
  }

  claim if result is some(changed) and suggestions.size > 0 { spares_habits(changed, original) }

  last = suggestions.last() else return original
  before = try after_following(original, suggestions[..suggestions.size - 1])
  after = try apply(before, last.change)
  if is_no_riskier(after, before) and spares_habits(after, original) { after } else { none }
}

// `definition` has all the suggested changes made.
pub type Plan {
  pub readonly original: Definition,
  pub readonly definition: Definition,
  pub readonly top: Size,  // The most accidents that it tries to mend.
  pub readonly suggestions: List<Suggestion> = [],
  pub readonly involved: Set<CommandId> = Set(),  // In what it set out to mend, kept or not.
  risks: Risks,
  index: RiskIndex,  // Of `risks`.
}
  claim after_following(@original, @suggestions) is some(changed)
    and identical(changed, @definition)
  claim are_real(@risks, @definition)
  claim every hazard: Hazard { account_for(@risks, @definition, hazard) }

// However many of the suggestions the helper has followed, no keys clash, no accident has become
// too easy or easier still, and every confirmation that was protection still is.
pub proof fn following_is_safe(plan: Plan, count: Size) {
  require have_no_clash(plan.original.commands), count <= plan.suggestions.size

  claim after_following(plan.original, plan.suggestions[..count]) is some(changed)
    and have_no_clash(changed.commands)
    and is_no_riskier(changed, plan.original)
    and are_no_weaker(changed.profile, changed.commands, plan.original.commands)
    and every at, command in plan.original.commands {
      if has_protection(plan.original.profile, command) {
        has_protection(changed.profile, changed.commands[at])
      }
    }
}

// However many of the suggestions the helper has followed, each kept command is as it was.
pub proof fn following_leaves_kept_alone(plan: Plan, count: Size) {
  require have_no_clash(plan.original.commands), count <= plan.suggestions.size

  claim after_following(plan.original, plan.suggestions[..count]) is some(changed)
    and leave_kept_alone(changed.commands, plan.original.commands)

  following_is_safe(plan, count)
}

// After each suggestion, typing a command as the checked file has it does no harm that wasn't
// meant.
pub proof fn following_spares_habits(plan: Plan, count: Size) {
  require have_no_clash(plan.original.commands), 1 <= count <= plan.suggestions.size

  claim after_following(plan.original, plan.suggestions[..count]) is some(changed)
    and spares_habits(changed, plan.original)

  following_is_safe(plan, count)
}

pub fn Plan.too_easy_count(self) -> Int { @risks.size }

type Candidate {
  change: Change,
  disturbed: List<Hazard>,    // The only risks that it could mend.
  is_measured: Bool = false,  // Until it is, `mended` supposes that it ends all of those.

  // The rest are in order of how much they matter.
  is_partial: Bool,  // The accident gets harder, but is still too easy.
  adds_press: Bool,
  is_named: Bool,      // The key is one like esc, which may already mean something to the person.
  mended: i128,        // How much it takes off the shortfall of all the risks.
  moves_harm: Bool,    // It makes a key destructive, which an old habit may still reach for.
  is_symbol: Bool,     // Letters and digits are easier to remember.
  clearance: F64,      // How far the key is from the nearest that it should avoid.
  position: Size = 0,  // Among those tried, which settles a tie.
}

fn Candidate.rank(self) -> (Bool, Bool, Bool, i128, Bool, Bool, F64, Size) {
  (@is_partial, @adds_press, @is_named, -@mended, @moves_harm, @is_symbol, -@clearance, @position)
}

fn clearance(keyboard: Keyboard, key: KeyId, avoided: Set<KeyId>) -> F64 {
  var nearest = F64.infinity()
  for other in avoided { nearest = min(nearest, keyboard.distance(key, other)) }
  nearest
}

// Returns none for a change that isn't allowed, doesn't help, or is seen to hurt.
fn Plan.assess(self, change: Change, reason: Reason, avoided: Set<KeyId>) -> Candidate? {
  changed = try apply(@definition, change)
  if reason is :weak_yes(site) and weakness_at(changed, site) is not none { return none }

  disturbed = @index.disturbed(changed, change.site.command).keys()

  // Most changes don't help, and it takes a search from one intent at most to see that.
  var is_partial = false
  if reason is :accident(hazard) {
    if not disturbed.has(hazard) { return none }
    own_risks = try risks_if_no_worse(@risks, changed, [hazard.intent])
    if score_in(own_risks, hazard) == score_in(@risks, hazard) { return none }
    is_partial = own_risks.has(hazard)
  }

  name = changed.keyboard.name(change.new_key).char_list()
  Candidate {
    change,
    disturbed,
    is_partial,
    adds_press: change.keys.size > binding_at(@definition, change.site).keys.size,
    is_named: name.size > 1,
    mended: shortfall(@risks, disturbed, changed.safe),
    moves_harm: is_destructive(changed, change.site),
    is_symbol: not name.all(c => unicode.is_letter(c) or unicode.is_digit(c)),
    clearance: clearance(changed.keyboard, change.new_key, avoided),
  }
}

fn Plan.candidates(self, reason: Reason, sites: [Site]) -> List<Candidate> {
  var candidates = List<Candidate>()
  for site in sites {
    // Changing each line at most once keeps the suggestions easy to follow, and makes them end.
    if @suggestions.any(earlier => earlier.change.site == site) { continue }

    avoided = keys_to_avoid(@definition, site)
    changes = changes_at(@definition, site)
    assessed = parallel.map(changes, change => @assess(change, reason, avoided))
    candidates.append(assessed.filter_map(candidate => candidate))
  }

  for at, edit candidate in candidates { candidate.position = at }
  candidates
}

// Finds how much a change really mends, or returns none if that shows it to make something worse.
fn Plan.measure(self, candidate: Candidate) -> Candidate? {
  if candidate.is_measured { return candidate }

  changed = apply(@definition, candidate.change) else panic("a candidate's change is allowed")

  // The changed command's own intents are the likeliest to get worse, so they go first.
  var intents = Set<IntentId>()
  for id, intent in all_intents(changed) {
    if intent.command == candidate.change.site.command { intents.add(id) }
  }

  intents.extend(candidate.disturbed.map(hazard => hazard.intent))
  risks = try risks_if_no_worse(@risks, changed, intents.keys())
  left = shortfall(risks, candidate.disturbed, changed.safe)
  Candidate { ..candidate, is_measured: true, mended: candidate.mended - left }
}

// This only sets how the work is shared among the cores.
const measured_at_once = 4

// Takes out the best candidate. Measuring one is slow, and can only lower its rank, so most are
// never measured.
fn Plan.take_best(self, edit candidates: List<Candidate>) -> Change? {
  loop {
    candidates.sort_by(candidate => candidate.rank())
    if (try candidates.first()).is_measured { return candidates.remove(0).change }

    leaders = parallel.map(candidates.first_items(measured_at_once), each => @measure(each))
    candidates.remove_range(0, leaders.size)
    candidates.append(leaders.filter_map(candidate => candidate))
  }
}

// Makes the best change at one of these sites. Returns false if none helps.
fn Plan.improve(edit self, reason: Reason, sites: [Site]) -> Bool {
  claim identical(@original, old @original)

  @involved.extend(sites.map(site => site.command))
  var candidates = @candidates(reason, sites)
  while @take_best(edit candidates) is some(change) {
    changed = apply(@definition, change) else panic("a candidate's change is allowed")
    if makes_a_habit_harmful(changed, @original) { continue }
    risks = risks_if_no_worse(@risks, changed, every_intent(changed)) else continue
    prove every hazard: Hazard { account_for(risks, changed, hazard) }
    prove is_no_riskier(changed, @definition)
    @suggestions.push(Suggestion {
      change,
      reason,
      too_easy_before: @risks.size,
      too_easy_after: risks.size,
    })

    @index = RiskIndex(changed, risks)
    @definition = changed
    @risks = risks
    return true
  }

  false
}

// Makes changes at these sites until the accident is no longer too easy, or none helps.
fn Plan.mend(edit self, accident: Accident, sites: [Site]) {
  claim identical(@original, old @original)

  hazard = Hazard.of_accident(@original, accident)

  // Closing one route may leave another to the same harm.
  while @risks.has(hazard) {
    if not @improve(:accident(hazard), sites) { break }
  }
}

// The bindings of the commands that were meant, and of those asked about or run by mistake.
fn sites_in(definition: Definition, accident: Accident) -> List<Site> {
  var commands = Set.of(accident.intents.map(intent => intent.command))
  commands.add(accident.harm)
  for step in accident.steps {
    if step.effect is some(:asked(id) | :ran(id)) { commands.add(id) }
  }

  commands.keys().flat_map(command => sites_of(definition, command))
}

// Mends the weak confirmations, and then those of the first `top` accidents that are too easy.
// `accidents` are the report's own, since another search might settle a tie with other commands.
pub fn make_plan(definition: Definition, accidents: [Accident], top: Size) -> Plan {
  claim identical(result.original, definition)

  risks = risks_of(definition)
  var plan = Plan {
    original: definition,
    definition,
    top,
    risks,
    index: RiskIndex(definition, risks),
  }

  for site in all_sites(definition) {
    if weakness_at(plan.definition, site) is none or plan.improve(:weak_yes(site), [site]) {
      continue
    }

    // No other yes will do, but this one may be sound with other keys to ask or to say no.
    _ = plan.improve(:weak_yes(site), sites_of(definition, site.command))
  }

  shown = accidents.first_items(top).filter(accident => accident.score < definition.safe)
  for accident in shown { plan.mend(accident, sites_in(definition, accident)) }
  if plan.suggestions.is_empty() {
    // A command's new keys may also catch the stray presses of an accident that it isn't in.
    sites = plan.involved.keys()
      .filter(command => not definition.commands[command].is_kept)
      .flat_map(command => sites_of(definition, command))
    for accident in shown { plan.mend(accident, sites) }
  }

  plan
}
