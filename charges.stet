// Says which instructions a core was waiting for when it stalled.

import unicode
import ./isa { Address, Instruction }

// The stalled cycles in which the instruction at this address was the oldest in the window.
pub data Charge {
  address: Address,
  instruction: Instruction,
  register_stalls: Size = 0,
  window_stalls: Size = 0,
}

pub fn Charge.total(self) -> Int { @register_stalls + @window_stalls }

// Returns a charge of nothing for each address.
pub fn blank_ledger(program: [Instruction]) -> List<Charge> {
  claim is_ledger_for(result, program) and adds_up_to(result, 0, 0)

  List.filled_by(program.size, address => Charge { address, instruction: program[address] })
}

// Returns the addresses that were charged, with the largest total first and then the lowest
// address.
pub fn ranked(ledger: [Charge]) -> List<Charge> {
  claim adds_up_to(
    result,
    ledger.sum(charge => charge.register_stalls),
    ledger.sum(charge => charge.window_stalls),
  )

  claim is_ranked(result)

  ledger.filter(charge => charge.total() > 0).sorted_by(charge => (-charge.total(), charge.address))
}

pub fn format_charges(charges: [Charge]) -> Text {
  var rows: List<List<Text>> = [["at", "instruction", "for a register", "for the window"]]
  for charge in charges {
    rows.push([
      "@{charge.address}",
      "{charge.instruction}",
      "{charge.register_stalls}",
      "{charge.window_stalls}",
    ])
  }

  unicode.format_table(rows, [:right, :left, :right, :right])
}

// The claims about charges are written in terms of these definitions, which are never compiled.

pub spec fn is_ledger_for(ledger: [Charge], program: [Instruction]) -> Bool {
  ledger.size == program.size and every address, charge in ledger {
    charge.address == address and charge.instruction == program[address]
  }
}

pub spec fn adds_up_to(charges: [Charge], register_stalls: Int, window_stalls: Int) -> Bool {
  charges.sum(charge => charge.register_stalls) == register_stalls
    and charges.sum(charge => charge.window_stalls) == window_stalls
}

pub spec fn is_ranked(charges: [Charge]) -> Bool {
  every later, charge in charges {
    total = charge.register_stalls + charge.window_stalls
    total > 0 and every earlier in charges[..later] {
      earlier_total = earlier.register_stalls + earlier.window_stalls
      earlier_total > total or (earlier_total == total and earlier.address <= charge.address)
    }
  }
}
