// Says which instructions a core was waiting for when it stalled.

import unicode
import ./isa { Address, Instruction }

// The stalled cycles in which the instruction at this address was the oldest in the window.
pub data Charge {
  address: Address,
  instruction: Instruction,
  register_stalls: Size = 0,
  window_stalls: Size = 0,
}

pub fn Charge.total(self) -> Int { @register_stalls + @window_stalls }

// Returns a charge of nothing for each address.
pub fn blank_ledger(program: [Instruction]) -> List<Charge> {
  List.filled_by(program.size, address => Charge { address, instruction: program[address] })
}

// Returns the addresses that were charged, with the largest total first and then the lowest
// address.
pub fn ranked(ledger: [Charge]) -> List<Charge> {
  ledger.filter(charge => charge.total() > 0).sorted_by(charge => (-charge.total(), charge.address))
}

pub fn format_charges(charges: [Charge]) -> Text {
  var rows: List<List<Text>> = [["at", "instruction", "for a register", "for the window"]]
  for charge in charges {
    rows.push([
      "@{charge.address}",
      "{charge.instruction}",
      "{charge.register_stalls}",
      "{charge.window_stalls}",
    ])
  }

  unicode.format_table(rows, [:right, :left, :right, :right])
}
