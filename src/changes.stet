// The changes of keys that could be suggested, and what a definition is like after one.
import ./definition { Binding, Command, CommandId, Confirmation, Definition, Slot, have_no_clash }
import ./keyboard { KeyId }
import ./protection { Weakness, listed_weakness, weak_answers, weakness_of }
import ./slips { Profile }

// Where a binding is.
pub data Site { command: CommandId, slot: Slot }

// `new_key` is the one in `keys` that replaces another or is added.
pub data Change { site: Site, keys: List<KeyId>, new_key: KeyId } where keys.size > 0

pub fn binding_at(definition: Definition, site: Site) -> read Binding {
  definition.commands[site.command].binding_in(site.slot)
}

spec fn has_slot(command: Command, slot: Slot) -> Bool {
  match slot {
    :keys => true
    :yes(at) => command.confirmation is some(confirmation) and at < confirmation.yes.size
    :no(at) => command.confirmation is some(confirmation) and at < confirmation.no.size
  }
}

pub fn sites_of(definition: Definition, command: CommandId) -> List<Site> {
  claim every slot: Slot {
    if has_slot(definition.commands[command], slot) { result.has(Site { command, slot }) }
  }

  var slots: List<Slot> = [:keys]
  if definition.commands[command].confirmation is some(confirmation) {
    for at in 0..confirmation.yes.size { slots.push(:yes(at)) }
    for at in 0..confirmation.no.size { slots.push(:no(at)) }
  }

  slots.map(slot => Site { command, slot })
}

pub fn all_sites(definition: Definition) -> List<Site> {
  definition.command_ids().flat_map(id => sites_of(definition, id))
}

// Returns none unless a weak yes is there.
pub fn weakness_at(definition: Definition, site: Site) -> Weakness? {
  if site.slot is not :yes(_) { return none }
  weakness_of(definition.profile, definition.commands[site.command], binding_at(definition, site))
}

// One key is replaced, or one is added at the end, so that there's little to learn again.
pub fn changes_at(definition: Definition, site: Site) -> List<Change> {
  present = binding_at(definition, site).keys
  var changes = List<Change>()
  for new_key in definition.keyboard.keys() {
    for at, key in present {
      if key == new_key { continue }
      changes.push(Change { site, keys: present[..at] + [new_key] + present[at + 1..], new_key })
    }

    changes.push(Change { site, keys: present + [new_key], new_key })
  }

  changes
}

spec fn is_rival(definition: Definition, site: Site, other: Site) -> Bool {
  own = definition.commands.get(Int(site.command)) else return false
  command = definition.commands.get(Int(other.command)) else return false
  if other == site or not has_slot(command, other.slot) { return false }
  if site.slot == :keys { return other.slot == :keys and command.mode == own.mode }
  other.slot != :keys and other.command == site.command
}

// The other bindings that the computer listens for at the same time as this one.
fn rivals(definition: Definition, site: Site) -> List<Site> {
  claim every other: Site {
    if is_rival(definition, site, other) { result.has(other) }
  }

  if site.slot != :keys {
    return sites_of(definition, site.command).filter(other => other != site and other.slot != :keys)
  }

  mode = definition.commands[site.command].mode
  definition.command_ids()
    .filter(id => id != site.command and definition.commands[id].mode == mode)
    .map(command => Site { command, slot: :keys })
}

spec fn with_keys(answers: [Binding], at: Size, change: Change) -> [Binding] {
  answer = answers.get(at) else return answers
  answers.with_item_at(at, Binding { ..answer, keys: change.keys })
}

spec fn rebound(command: Command, change: Change) -> Command? {
  match (change.site.slot, command.confirmation) {
    (:keys, _) => Command { ..command, binding: Binding { ..command.binding, keys: change.keys } }
    (:yes(at), some(was)) => Command {
      ..command,
      confirmation: Confirmation { ..was, yes: with_keys(was.yes, at, change) },
    }
    (:no(at), some(was)) => Command {
      ..command,
      confirmation: Confirmation { ..was, no: with_keys(was.no, at, change) },
    }
    else => none
  }
}

// Each confirmation is still there, and neither doubling nor brushing gives a yes that it didn't
// before.
pub spec fn are_no_weaker(profile: Profile, after: [Command], before: [Command]) -> Bool {
  after.size == before.size and every at, command in before {
    if command.confirmation is some(was) {
      after[at].confirmation is some(now) and every answer in now.yes {
        if listed_weakness(profile, after[at], answer) is some(weakness) {
          was.yes.has(answer) and listed_weakness(profile, command, answer) == weakness
        }
      }
    }
  }
}

// Each kept command is just as it was, with its keys and all of its answers.
pub spec fn leave_kept_alone(after: [Command], before: [Command]) -> Bool {
  every at, command in before {
    if command.is_kept { after.get(at) == command }
  }
}

// Turning a yes that doubling gives into one that brushing gives counts, and so does the reverse.
fn is_weaker(profile: Profile, after: Command, before: Command) -> Bool {
  claim if not result and after.confirmation is some(now) and before.confirmation is some(was) {
    every answer in now.yes {
      if listed_weakness(profile, after, answer) is some(weakness) {
        was.yes.has(answer) and listed_weakness(profile, before, answer) == weakness
      }
    }
  }

  Weakness.all.any(weakness => {
    weak_before = weak_answers(profile, before, weakness)
    weak_answers(profile, after, weakness).any(answer => not weak_before.has(answer))
  })
}

// Returns none if the command is kept, or if the new keys would clash, or would let a doubled press
// or a brush give a yes.
pub fn apply(definition: Definition, change: Change) -> Definition? {
  // The one binding gets the new keys, and nothing else changes.
  claim if result is some(changed) {
    every at, command in definition.commands {
      changed.commands.get(at)
        == if at == Int(change.site.command) { rebound(command, change) } else { command }
    }
  }

  claim if result is some(changed) {
    identical(changed, Definition { ..definition, commands: changed.commands })
  }

  claim if result is some(changed) {
    are_no_weaker(definition.profile, changed.commands, definition.commands)
  }

  claim if result is some(changed) { leave_kept_alone(changed.commands, definition.commands) }
  claim if result is some(changed) and have_no_clash(definition.commands) {
    have_no_clash(changed.commands)
  }

  site = change.site
  if definition.commands[site.command].is_kept { return none }

  binding = Binding { keys: change.keys, line: binding_at(definition, site).line }
  if rivals(definition, site).any(rival => binding_at(definition, rival).clashes_with(binding)) {
    return none
  }

  proof if site.slot != :keys and definition.commands[site.command].confirmation is some(question) {
    prove every at, answer in question.yes {
      site.slot == :yes(at) or answer.is_apart_from(binding)
    } by {
      prove is_rival(definition, site, Site { ..site, slot: :yes(at) })
    }

    prove every at, answer in question.no {
      site.slot == :no(at) or answer.is_apart_from(binding)
    } by {
      prove is_rival(definition, site, Site { ..site, slot: :no(at) })
    }
  }

  var changed = definition
  changed.commands[site.command].binding_in(site.slot) = binding

  if is_weaker(
    definition.profile,
    changed.commands[site.command],
    definition.commands[site.command],
  ) {
    return none
  }

  changed
}

pub fn is_destructive(definition: Definition, site: Site) -> Bool {
  definition.commands[site.command].is_harmful and site.slot is not :no(_)
}

// A destructive binding should be far from every other, and the rest from the destructive ones.
pub fn keys_to_avoid(definition: Definition, site: Site) -> Set<KeyId> {
  var keys = Set<KeyId>()
  for other in all_sites(definition) {
    if other != site and (is_destructive(definition, site) or is_destructive(definition, other)) {
      keys.extend(binding_at(definition, other).keys)
    }
  }

  keys
}
