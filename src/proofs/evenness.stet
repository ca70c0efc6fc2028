// Lemmas that lead from a line whose stops are evenly set to one whose joints are.

part of spacing

spec fn are_joints_at(
  merged: Grid,
  start: Boundary,
  end: Boundary,
  setting: Setting,
  joints: [Joint],
) -> Bool {
  joints.size == setting.xs.size + 2 and every at, joint in joints {
    joint.time == time_of(merged, start, end, at)
      and joint.left == left_at(end, setting.xs, setting.line.width, at)
      and joint.right == joint.left + block_at(merged, start, end, at).width
  }
}

spec fn joints_at(merged: Grid, start: Boundary, end: Boundary, setting: Setting) -> Joints {
  opaque

  claim are_joints_at(merged, start, end, setting, result.all)

  Joints {
    all: range_list(0, setting.xs.size + 2).map(at => {
      left = left_at(end, setting.xs, setting.line.width, at)
      Joint {
        time: time_of(merged, start, end, at),
        left,
        right: left + block_at(merged, start, end, at).width,
      }
    }),
  }
}

spec fn is_jointed(
  rows: [List<Symbol>],
  options: Options,
  merged: Grid,
  start: Boundary,
  end: Boundary,
  is_last: Bool,
  setting: Setting,
  layout: Layout,
  number: Int,
  joints: [Joint],
) -> Bool {
  is_frame(rows, options, merged, start, end, is_last)
    and is_set(setting, merged, start, end)
    and are_joints_at(merged, start, end, setting, joints)
    and has_shape(rows, layout)
    and 0 <= number < layout.lines.size
    and identical(layout.lines[number], setting.line)
    and holds_symbols(merged, layout, number, start.first_stop, setting.xs)
}

proof fn joints_are_the_lines(
  rows: [List<Symbol>],
  options: Options,
  merged: Grid,
  start: Boundary,
  end: Boundary,
  is_last: Bool,
  setting: Setting,
  joints: [Joint],
) {
  require is_frame(rows, options, merged, start, end, is_last), is_set(setting, merged, start, end)
  require are_joints_at(merged, start, end, setting, joints)

  spec set = setting.line
  claim are_joints_of(options.signs, set, joints)

  spec last = joints.size - 1
  prove every at, joint in joints {
    if joint.left == joint.right {
      at == 0 or at == last or is_a_column(set, joint)
    } else {
      is_made_of_signs(set, joint)
    }
  } by {
    joint_belongs(rows, options, merged, start, end, is_last, at)
  }

  prove every shown in set.signs {
    every at, joint in joints {
      every own in block_at(merged, start, end, at).signs {
        if is_moved(own, left_at(end, setting.xs, set.width, at), shown) {
          shown.number < options.signs.size
            and holds_sign(joint, shown)
            and is_same_time(options.signs[shown.number].time, joint.time)
            and shown.form == form_at(at, last)
        }
      }
    }
  } by {
    sign_belongs(rows, options, merged, start, end, is_last, at, own)
  }

  prove every b in 0..=last {
    every a in 0..b {
      joints[a].right <= joints[b].left
        and (a == 0
          or b == last
          or is_earlier(joints[a].time, joints[b].time)
          or joints[a].left < joints[a].right and joints[b].left == joints[b].right)
    }
  } by {
    line.joints_ascend(merged, start, end, setting.xs, set.width, a, b)
  }
}

// A distance that one of a joint's signs asks for, and gets no more than.
proof fn clearance_is_a_collision(
  rows: [List<Symbol>],
  options: Options,
  merged: Grid,
  start: Boundary,
  end: Boundary,
  is_last: Bool,
  setting: Setting,
  layout: Layout,
  number: Int,
  joints: [Joint],
  at: Int,
  other: Int,
) {
  require is_jointed(rows, options, merged, start, end, is_last, setting, layout, number, joints),
    0 <= at < joints.size,
    0 < other < joints.size - 1,
    at != other
  require grid.asks_for(
    merged.columns,
    rows,
    options.signs,
    options.padding,
    block_at(merged, start, end, at),
    if other < at { :before } else { :after },
    start.first_stop + other - 1,
    if other < at {
      joints[at].left - joints[other].left
    } else {
      joints[other].left - joints[at].left
    },
  )

  claim sign_collides(rows, options.signs, options.padding, layout, number, joints, at, other)

  joint_belongs(rows, options, merged, start, end, is_last, at)
  prove line.shows(setting.line.signs, block_at(merged, start, end, at), joints[at].left)
  prove every row, columns in merged.columns {
    every index, stop in columns {
      if stop == start.first_stop + other - 1 {
        is_at(layout.places[row][index], number, joints, other)
      }
    }
  }
}

proof fn close_blocks_collide(
  rows: [List<Symbol>],
  options: Options,
  merged: Grid,
  start: Boundary,
  end: Boundary,
  is_last: Bool,
  setting: Setting,
  layout: Layout,
  number: Int,
  joints: [Joint],
  from: Int,
  to: Int,
) {
  require is_jointed(rows, options, merged, start, end, is_last, setting, layout, number, joints),
    0 <= from < to < joints.size
  require block_at(merged, start, end, from).width > 0, block_at(merged, start, end, to).width > 0
  require joints[from].right + options.padding == joints[to].left

  claim signs_collide(setting.line, options.padding, joints[from], joints[to])

  block_shows_its_ends(
    setting.line,
    block_at(merged, start, end, from),
    options.padding,
    joints[from].left,
  )
  block_shows_its_ends(
    setting.line,
    block_at(merged, start, end, to),
    options.padding,
    joints[to].left,
  )
}

// A need with no slack, between joints that aren't side by side, belongs to things that touch.
proof fn need_is_a_collision(
  rows: [List<Symbol>],
  options: Options,
  merged: Grid,
  start: Boundary,
  end: Boundary,
  is_last: Bool,
  setting: Setting,
  layout: Layout,
  number: Int,
  joints: [Joint],
  from: Int,
  to: Int,
) {
  require is_jointed(rows, options, merged, start, end, is_last, setting, layout, number, joints),
    0 <= from < to < joints.size
  require line.has_no_slack(setting, merged, start, end, from, to),
    joints[from].right < joints[to].left

  claim collide(rows, options.signs, options.padding, layout, number, joints, from, to)

  spec (first, last) = (start.first_stop, joints.size - 1)
  spec (from_block, to_block) =
    (block_at(merged, start, end, from), block_at(merged, start, end, to))
  spec distance = joints[to].left - joints[from].left
  prove every row, columns in merged.columns {
    every index, stop in columns {
      if first <= stop < end.end_stop {
        is_at(layout.places[row][index], number, joints, stop - first + 1)
      }
    }
  }

  if from_block.width > 0
      and to_block.width > 0
      and joints[from].right + options.padding == joints[to].left {
    close_blocks_collide(
      rows, options, merged, start, end, is_last, setting, layout, number, joints, from, to,
    )
  } else if to < last
      and grid.asks_for(
        merged.columns,
        rows,
        options.signs,
        options.padding,
        from_block,
        :after,
        first + to - 1,
        distance,
      ) {
    clearance_is_a_collision(
      rows, options, merged, start, end, is_last, setting, layout, number, joints, from, to,
    )
  } else if from > 0
      and grid.asks_for(
        merged.columns,
        rows,
        options.signs,
        options.padding,
        to_block,
        :before,
        first + from - 1,
        distance,
      ) {
    clearance_is_a_collision(
      rows, options, merged, start, end, is_last, setting, layout, number, joints, to, from,
    )
  } else {
    if from == 0 {} else if to == last {} else {
      prove any rod in merged.needs[first + to - 1].rods {
        rod.span == to - from
          and rod.length == distance
          and grid.is_symbol_rod(rows, merged.columns, options.padding, first + to - 1, rod)
      }
    }
  }
}

proof fn line_is_even(
  rows: [List<Symbol>],
  options: Options,
  merged: Grid,
  start: Boundary,
  end: Boundary,
  is_last: Bool,
  setting: Setting,
  layout: Layout,
  number: Int,
  joints: [Joint],
) {
  require is_jointed(rows, options, merged, start, end, is_last, setting, layout, number, joints),
    is_evenly_set(setting, merged, start, end)
  require are_joints_of(options.signs, setting.line, joints)

  claim every a in 0..joints.size - 1 {
    every b in 0..joints.size - 1 {
      if favors(joints, a, b) {
        is_forced_wider(rows, options.signs, options.padding, layout, number, joints, a, b)
      }
    }
  } by {
    prove setting.favors(merged, start, end, a, b)
    prove line.is_held_open(setting, merged, start, end, a, b)
    prove joints[b].right <= joints[b + 1].left
    prove every from in 0..=a {
      every to in a + 1..joints.size {
        if line.has_no_slack(setting, merged, start, end, from, to) {
          collide(rows, options.signs, options.padding, layout, number, joints, from, to)
        }
      }
    } by {
      need_is_a_collision(
        rows, options, merged, start, end, is_last, setting, layout, number, joints, from, to,
      )
    }
  }
}

proof fn gaps_are_even(
  rows: [List<Symbol>],
  options: Options,
  merged: Grid,
  chosen: [Boundary],
  settings: [Setting],
  layout: Layout,
) {
  require is_arranged(rows, options, merged, chosen, settings, layout)

  claim spaces_evenly(rows, options.signs, options.padding, layout)

  prove every number in 0..layout.lines.size {
    any joints: Joints {
      is_even(rows, options.signs, options.padding, layout, number, joints)
    }
  } by {
    spec (start, end, setting) = (chosen[number], chosen[number + 1], settings[number])
    spec is_last = number == layout.lines.size - 1
    spec found = joints_at(merged, start, end, setting)
    joints_are_the_lines(rows, options, merged, start, end, is_last, setting, found.all)
    line_is_even(rows, options, merged, start, end, is_last, setting, layout, number, found.all)
  }
}
