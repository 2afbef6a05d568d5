import ./carbons { InkedSheet }
import ./reading { Answer, Probe }
import ./sizes { TypeSize }

pub fn right(size: TypeSize, sheet: InkedSheet) -> Answer {
  Answer { probe: Probe { size, sheet }, shown: :k, named: :k }
}

pub fn wrong(size: TypeSize, sheet: InkedSheet) -> Answer {
  Answer { probe: Probe { size, sheet }, shown: :k, named: :r }
}
