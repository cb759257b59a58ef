// Version vectors, which order edits without a clock.

// A count of edits for each machine, in the fleet's order.
pub data Vector { counts: List<Size> }

pub fn Vector.zero(machines: Size) -> Vector {
  claim result.counts.size == machines and every count in result.counts { count == 0 }

  Vector { counts: List.filled(machines, Size(0)) }
}

// Returns true if this vector counts every edit that `other` does.
pub fn Vector.covers(self, other: Vector) -> Bool {
  @counts.size == other.counts.size
    and every machine in 0..@counts.size { @counts[machine] >= other.counts[machine] }
}

// Returns true if this vector counts every edit that `other` does, and at least one more.
pub fn Vector.is_after(self, other: Vector) -> Bool {
  claim result
    == (@counts.size == other.counts.size
      and (every machine, count in @counts { count >= other.counts[machine] })
      and any machine, count in @counts { count > other.counts[machine] })

  @covers(other) and not other.covers(self)
}

// Returns the vector that counts the edits of both, and no others.
pub fn Vector.joined(self, other: Vector) -> Vector {
  require @counts.size == other.counts.size

  claim result.covers(self) and result.covers(other)
  claim every machine, count in result.counts {
    count == @counts[machine] or count == other.counts[machine]
  }

  Vector {
    counts: List.filled_by(@counts.size, machine => max(@counts[machine], other.counts[machine])),
  }
}

// Returns this vector with one more edit by `machine`.
pub fn Vector.advanced(self, machine: Size) -> Vector {
  require machine < @counts.size

  claim result.is_after(self)
  claim every other, count in result.counts {
    count == @counts[other] + if other == machine { 1 } else { 0 }
  }

  var counts = copy @counts
  counts[machine] += 1
  Vector { counts }
}
