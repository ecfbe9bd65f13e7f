// Something that stays put, and that pieces have to keep clear of.
import vectors { Vec3 }
import ./fixed { Fixed }
import ./label { Kind }
import ./shape { Line, Shape }

pub type Fixture = idle_winch(at: Vec3<F64>) | fixed(Fixed)

pub fn Fixture.kind(self) -> Kind {
  match self {
    :idle_winch(_) => :winch
    :fixed(_) => :piece_or_fixed
  }
}

pub fn Fixture.clearance(self) -> F64 {
  claim if self is :fixed(thing) { identical(result, thing.clearance) }
  claim if self is :idle_winch(_) { result == 0.0 }

  match self {
    :idle_winch(_) => 0.0
    :fixed(thing) => thing.clearance
  }
}

pub fn Fixture.is_platform_under(self, lowest: F64) -> Bool {
  self is :fixed(thing) and thing.is_platform_under(lowest)
}

pub fn Fixture.shape(self) -> Shape {
  match self {
    :idle_winch(at) => :line(Line { from: at, to: at })
    :fixed(thing) => :cuboid(thing.cuboid())
  }
}
