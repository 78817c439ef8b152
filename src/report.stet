// Words the findings and the advice for the helper.
import unicode
import ./accident { Accident, Step }
import ./changes { Change, binding_at, weakness_at }
import ./definition { Command, CommandId, Definition, have_no_clash }
import ./intents { Intent, all_intents }
import ./keyboard { Keyboard }
import ./machine { Effect }
import ./plan { Suggestion }
import ./protection { Weakness, is_protected, weak_answers }
import ./slips { Move }
import ./suggest { Advice, Tried }
import ./verdict { is_too_easy, too_easy_count, weak_count }
import ./ways { none_is_missed }

fn describe_verdict(definition: Definition, easy: Int) -> Text {
  subject = if easy == 0 {
    "No accident is"
  } else {
    easy.with_noun("accident is", "accidents are")
  }

  var text = "{subject} too easy (scoring less than {definition.safe}).\n"

  weak = weak_count(definition)
  if weak > 0 {
    text += "{weak.with_noun("confirmation is", "confirmations are")} no protection.\n"
  }

  text
}

fn indented(text: Str) -> Text { text.lines().map(line => "   {line}\n").join("") }

fn describe_confirmation(definition: Definition, command: Command) -> Text {
  if command.confirmation is none { return "none" }
  if is_protected(definition.profile, command) { return "needs a fresh press" }

  var reasons = List<Text>()
  for weakness in Weakness.all {
    answers = weak_answers(definition.profile, command, weakness)
      .map(answer => "'{definition.keyboard.spell(answer.keys)}'")
    if not answers.is_empty() { reasons.push("{weakness.name} gives {answers.join(" or ")}") }
  }

  "NO PROTECTION: {reasons.join("; ")}"
}

fn overview_row(definition: Definition, accidents: [Accident], id: CommandId) -> List<Text> {
  command = definition.commands[id]
  easiest = match accidents.first_where(accident => accident.harm == id) {
    some(accident) => "score {accident.score}, {accident.slip_count().with_noun("slip", "slips")}"
    none => if command.is_harmful { "out of reach" } else { "not harmful" }
  }

  [definition.title(id), easiest, describe_confirmation(definition, command)]
}

fn overview(definition: Definition, accidents: [Accident]) -> Text {
  var rows: List<List<Text>> = [["Command", "Easiest accident", "Confirmation"]]
  for id: CommandId, command in definition.commands {
    if command.is_harmful or command.confirmation is not none {
      rows.push(overview_row(definition, accidents, id))
    }
  }

  unicode.format_table(rows, [])
}

fn describe_intent(definition: Definition, intent: Intent) -> Text {
  title = definition.title(intent.command)
  if intent.is_refusal { "Saying no to {title}" } else { title }
}

fn describe_effect(definition: Definition, effect: Effect) -> Text {
  match effect {
    :ignored => "ignores it"
    :abandoned => "abandons what was begun"
    :waiting => "waits for more"
    :asked(id) => "asks about {definition.title(id)}"
    :refused(id) => "calls off {definition.title(id)}"
    :ran(id) => "runs {definition.title(id)}"
  }
}

fn slip_name(keyboard: Keyboard, move: Move) -> Text {
  match move {
    :exact(_) => ""
    :drop(_) => "dropped"
    :neighbor(_, _) => "neighbor"
    :double(_) => "doubled"
    :brush(aimed, _, _) => "brushed with {keyboard.name(aimed)}"
  }
}

fn step_row(definition: Definition, step: Step) -> List<Text> {
  keyboard = definition.keyboard
  [
    if step.move.meant() is some(key) { keyboard.name(key) } else { "" },
    if step.move.pressed() is some(key) { keyboard.name(key) } else { "" },
    slip_name(keyboard, step.move),
    if step.move.is_slip() { "{step.cost}" } else { "" },
    if step.effect is some(effect) { describe_effect(definition, effect) } else { "sees nothing" },
  ]
}

fn describe_accident(definition: Definition, accident: Accident) -> Text {
  warning = if is_too_easy(definition, accident) { ", too easy" } else { "" }
  meant = accident.intents.map(intent => describe_intent(definition, intent)).join(", then ")
  var rows: List<List<Text>> = [["Meant", "Pressed", "Slip", "Cost", "The computer"]]
  for step in accident.steps { rows.push(step_row(definition, step)) }

  var details = "Intended: {meant}\n{unicode.format_table(rows, [:left, :left, :left, :right])}"
  if accident.steps.any(step => step.move.is_slip() and step.cost == 0) {
    details += "Doubling into a yes costs 0: a confirmation gets no credit for that press.\n"
  }

  "{definition.title(accident.harm)}: score {accident.score}{warning}\n{indented(details)}"
}

// `accidents` are ranked, and the first of them are `shown` in full.
pub fn findings(definition: Definition, accidents: [Accident], shown: [Accident]) -> Text {
  proved require none_is_missed(definition, accidents)
  proved require every accident in accidents { accident.is_true_of(definition) }
  proved require shown.is_prefix_of(accidents)

  var paragraphs: List<Text> = [
    describe_verdict(definition, too_easy_count(definition, accidents)),
    overview(definition, accidents),
  ]
  if not shown.is_empty() {
    paragraphs.push("EASIEST ACCIDENTS ({shown.size} of {accidents.size})\n")
  }

  for at, accident in shown {
    paragraphs.push("{at + 1}. {describe_accident(definition, accident)}")
  }

  paragraphs.join("\n")
}

// An all-clear ends with this, since harm that comes any later isn't looked for.
pub fn search_limit(definition: Definition) -> Text {
  "Harm was only looked for in the command with the first slip and {definition.unnoticed} more.\n"
    + "Raise 'unnoticed' in the file to look further.\n"
}

// In the rest of this file, `original` is the set as it was checked, with no change made.

// The line as it should read in the definition file.
fn new_line(original: Definition, change: Change) -> Text {
  keys = original.keyboard.spell(change.keys)
  match change.site.slot {
    :keys => "command {original.commands[change.site.command].name}: {keys}"
    :yes(_) => "yes {keys}"
    :no(_) => "no {keys}"
  }
}

table ruled_out(weakness: Weakness) -> Str {
  :doubling => "A doubled press can't give"
  :brushing => "One finger can't both ask and give"
}

fn describe_reason(original: Definition, suggestion: Suggestion) -> Text {
  match suggestion.reason {
    :weak_yes(site) => {
      weakness = weakness_at(original, site) else panic("no change creates a weak yes")
      if site == suggestion.change.site {
        "{ruled_out(weakness)} this answer."
      } else {
        "{ruled_out(weakness)} the yes on line {binding_at(original, site).line}."
      }
    }
    :accident(hazard) => {
      intent = describe_intent(original, all_intents(original)[hazard.intent])
      "It's harder to slip from {intent} into an unwanted {original.title(hazard.harm)}."
    }
  }
}

fn describe_suggestion(original: Definition, suggestion: Suggestion) -> Text {
  change = suggestion.change
  present = binding_at(original, change.site)
  keyboard = original.keyboard
  verb = match change.site.slot {
    :keys => "use"
    :yes(_) => "say yes with"
    :no(_) => "say no with"
  }

  instruction =
    "{verb} '{keyboard.spell(change.keys)}' in place of '{keyboard.spell(present.keys)}'"
  details = """
    {describe_reason(original, suggestion)}
    Accidents that are too easy: {suggestion.too_easy_before} before, {suggestion.too_easy_after} after.
    Change line {present.line} to: {new_line(original, change)}
    """
  "{original.title(change.site.command)}: {instruction}\n{indented(details)}"
}

// It only says that no change helps if some were tried, and never says so of a kept command.
fn why_nothing_is_suggested(original: Definition, tried: Tried) -> Text {
  var text = ""
  for id in tried.kept {
    text += "{original.title(id)} is marked 'keep', so no other keys were tried for it.\n"
  }

  if not tried.movable.is_empty() {
    text += if tried.kept.is_empty() {
      "No change of a single key in the commands involved helps with what's shown\n"
        + "without making something worse.\n"
    } else {
      "Where what's shown involves other commands, no change of a single key in those helps\n"
        + "without making something worse.\n"
    }
  }

  text + match tried.accidents {
    :all => ""
    :only_shown(count) => "To try keys for the accidents that aren't shown, use --top {count}.\n"
    :none_shown => "No keys were tried for the accidents, because --top 0 shows none.\n"
  }
}

fn conclusion(advice: Advice) -> Text {
  plan = advice.plan
  if plan.suggestions.is_empty() { return why_nothing_is_suggested(plan.original, advice.tried) }

  var text = "Make the changes in order, as each counts on those before it. Then:\n"
  text += describe_verdict(plan.changed, plan.too_easy_count())
  if plan.too_easy_count() > 0 { text += "Check the changed file again to see what's left.\n" }
  text
}

pub fn suggested_keys(advice: Advice) -> Text {
  // The proofs that the plan is safe to follow need this.
  proved require have_no_clash(advice.plan.original.commands)

  var paragraphs: List<Text> = ["SUGGESTED KEYS\n"]
  for at, suggestion in advice.plan.suggestions {
    paragraphs.push("{at + 1}. {describe_suggestion(advice.plan.original, suggestion)}")
  }

  paragraphs.push(conclusion(advice))
  paragraphs.join("\n")
}
