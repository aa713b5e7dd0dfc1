import ./model

fn Mirrors.cross(self, depths: Depths, mirror: Int) -> Depths {
  Depths { axis, spoke, side } = depths
  match mirror {
    0 => Depths { axis: -axis, spoke: spoke + 2 * axis, side }
    1 => Depths { axis, spoke: spoke + 2 * side, side: -side }
    else => Depths {
      axis: axis + mul(@spoke_to_axis, spoke),
      spoke: -spoke,
      side: side + mul(@spoke_to_side, spoke),
    }
  }
}

// Errors of one sign are the worst, since a mirror's three coefficients always share theirs.
test "no choice of mirrors magnifies an error by more than the table says" {
  (sides, meeting) = each(model.all_combinations)
  mirrors = Mirrors(Tiling(sides, meeting))
  unit = 1 << 20
  var errors: List<Depths> = [Depths { axis: unit, spoke: unit, side: unit }]
  for rounds in 1..=4 {
    for mirror in 0..3 {
      errors.append(errors.map(error => mirrors.cross(error, mirror)))
    }

    most = unit * (mirrors.magnification[rounds] - mirrors.magnification[rounds - 1])
    expect errors.all(e => max(e.axis.abs(), max(e.spoke.abs(), e.side.abs())) <= most)
  }
}
