// Readings for other modules' tests.
import ./reading { Estimate, Membrane, Reading }
import ./units { Kilohms, Picoamps }

pub const healthy_membrane = Membrane { access: 15_000, input: 200_000, capacitance: 60_000 }

pub const healthy_cell = Estimate {
  resistance: 215_000,
  holding_current: -30,
  membrane: healthy_membrane,
}

pub fn clean(resistance: Kilohms) -> Reading { :clean(Estimate { resistance }) }

pub fn open_cell(access: Kilohms, holding_current: Picoamps = -30) -> Reading {
  membrane = Membrane { ..healthy_membrane, access }
  :clean(Estimate { ..healthy_cell, holding_current, membrane })
}
