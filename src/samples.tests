// Helpers for writing small definitions in tests.
import ./definition { Definition }
import ./keyboard { KeyId }
import ./parse { parse }
import ./plan { Plan }
import ./search { find_accidents }
import ./suggest { Advice, advise }

// Each `;` starts a new line.
pub fn define(source: Str) -> Definition { parse(source.replace(";", "\n")) }

pub fn keys_named(definition: Definition, names: Str) -> List<KeyId> {
  names.words().map(name => definition.keyboard.find(name) else panic("the test names real keys"))
}

pub fn advice_for(definition: Definition, top: Size) -> Advice {
  advise(definition, find_accidents(definition).first_items(top))
}

pub fn plan_for(definition: Definition, top: Size) -> Plan { advice_for(definition, top).plan }
