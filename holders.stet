// Says what refers to each hidden register.

import unicode
import ./isa { Address, Name }
import ./pool { Hidden, RegisterCount, occurrences, zero_register }
import ./renaming { RegisterMap, Role }

// One reference that an unretired instruction has to a register.
pub data Hold {
  id: Size,
  address: Address,
  role: Role,
  // Whether the instruction is on a wrong path, and a walk has yet to undo it.
  awaits_undo: Bool,
}

// The permanent holder is the core itself, which keeps p0 from ever being free.
pub type Holder = permanent | name(Name) | instruction(Hold)

// One place that refers to a register.
pub data Reference { register: Hidden, holder: Holder }

// A register that isn't free. Its value is none if that's yet to be computed.
pub data HeldRegister { register: Hidden, value: Int?, count: Int, holders: List<Holder> }

pub data NoSuchRegister { register: Int }

pub NoSuchRegister is Shown {
  fn text(self) -> Text { "the core has no register p{@register}" }
}

// Returns the references that no instruction holds: the permanent one, and then the map's.
pub fn references_in_map(map: RegisterMap) -> List<Reference> {
  claim every register: Hidden {
    result.count(reference => reference.register == register)
      == Int(register == zero_register) + occurrences(map, register)
  }

  var references: List<Reference> = [Reference { register: zero_register, holder: :permanent }]
  for name in Name.all {
    references.push(Reference { register: map[Int(name)], holder: :name(name) })
  }

  references
}

// Returns the holders of each of this many registers, in the order that they're given.
pub fn group_by_register(references: [Reference], registers: RegisterCount) -> List<List<Holder>> {
  proved require every reference in references { reference.register < registers }
  claim result.size == registers and is_grouping(result, references)

  var groups = List.filled(registers, List<Holder>())
  for reference in references { groups[reference.register].push(reference.holder) }
  groups
}

spec fn is_grouping(groups: [List<Holder>], references: [Reference]) -> Bool {
  every register: Hidden {
    if register < groups.size {
      groups[register].size == references.count(reference => reference.register == register)
        and every holder: Holder {
          groups[register].has(holder) == references.has(Reference { register, holder })
        }
    }
  }
}

// A register's holders take a line for the map and a line for each instruction, since one register
// can have thousands.
pub fn format_holders(registers: [HeldRegister]) -> Text {
  var rows: List<List<Text>> = [["register", "value", "count", "holders"]]
  for held in registers {
    value = held.value.map(number => "{number}") else "none yet"
    for index, group in held.holders.chunks_by(instruction_id) {
      rows.push(
        if index == 0 {
          ["p{held.register}", value, "{held.count}", group_text(group)]
        } else {
          ["", "", "", group_text(group)]
        }
      )
    }
  }

  unicode.format_table(rows, [:left, :right, :right])
}

fn instruction_id(holder: Holder) -> Size? {
  if holder is :instruction(hold) { hold.id } else { none }
}

fn group_text(group: [Holder]) -> Text {
  places = group.map(place_text).join(", ")
  :instruction(hold) = group[0] else return places
  "#{hold.id} @{hold.address} {places}{if hold.awaits_undo { " (yet to be undone)" } else { "" }}"
}

fn place_text(holder: Holder) -> Text {
  match holder {
    :permanent => "permanent"
    :name(name) => name.name
    :instruction(hold) => match hold.role {
      :first_input => "first input"
      :second_input => "second input"
      :result => "result"
      :displaced => "displaced"
      :checkpoint(name) => "{name.name} in checkpoint"
    }
  }
}
