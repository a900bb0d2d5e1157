// Why each lane of the pass down ends up with its column's mean.

part of down

// A tap after the kernel's last weighs nothing.
spec fn weight_of(kernel: Kernel, tap: Int) -> Int { Int(kernel.weights.get(tap) else 0) }

// The columns of samples that start at `at`, with one in each lane.
spec data Columns { samples: List<u8>, at: Int, stride: Int }

spec fn Source.columns(self) -> Columns { Columns { samples: @samples, at: @at, stride: @stride } }

spec fn Source.can_load(self, lanes: Int, tap: Int) -> Bool {
  from = @at + tap * @stride
  is_whole = from <= @samples.size - lanes
  @at.abs() <= 1 << 58
    and 0 <= tap * @stride <= 1 << 58
    and if @tail is some(tail) { is_whole or tail.is_of(@samples) } else { is_whole and from >= 0 }
}

spec fn Columns.sample(self, tap: Int, lane: Int) -> u8 {
  opaque

  start = @at + tap * @stride
  if start < 0 { 0 } else { byte_at(@samples, start + lane) }
}

spec fn Columns.has_row(self, tap: Int, row: [u8]) -> Bool {
  claim if result {
    every lane, sample in row { sample == @sample(tap, lane) }
  }

  is_row_at(row, @samples, @at + tap * @stride)
}

spec fn is_row_at(row: [u8], samples: [u8], at: Int) -> Bool {
  opaque

  every lane, sample in row {
    sample == if at < 0 { 0 } else { byte_at(samples, at + lane) }
  }
}

// A lane's weighted sum after so many taps. It stays within 16 bits, even with a half added.
spec fn Columns.sum(self, kernel: Kernel, taps: Int, lane: Int) -> Int {
  claim 0 <= result <= 255 * kernel.weights[..min(max(taps, 0), kernel.weights.size)].sum()
  claim result <= 255 * 256

  if taps <= 0 { return 0 }
  @sum(kernel, taps - 1, lane) + weight_of(kernel, taps - 1) * @sample(taps - 1, lane)
}

spec fn Columns.mean(self, kernel: Kernel, lane: Int) -> Int {
  opaque

  (@sum(kernel, kernel.weights.size, lane) + 128) / 256
}

// The kernel's other taps add nothing.
spec fn Columns.only_need(self, kernel: Kernel, first: Int, end: Int) -> Bool {
  every lane in 0..64 {
    @sum(kernel, first, lane) == 0
      and @sum(kernel, max(first, end), lane) == @sum(kernel, kernel.weights.size, lane)
  }
}

proof fn skipped_taps(columns: Columns, kernel: Kernel, first: Int, end: Int, lane: Int) {
  require 0 <= first <= end, lane >= 0, columns.stride > 0
  require first == end
    or first >= kernel.weights.size
    or columns.at + (end - 1) * columns.stride < 0
    or columns.at + first * columns.stride >= columns.samples.size
  decreases end
  claim columns.sum(kernel, end, lane) == columns.sum(kernel, first, lane)

  if first < end {
    prove weight_of(kernel, end - 1) == 0 or columns.sample(end - 1, lane) == 0
    skipped_taps(columns, kernel, first, end - 1, lane)
  }
}

proof fn needed_taps(columns: Columns, kernel: Kernel, first: Int, end: Int) {
  require first >= 0, columns.stride > 0
  require first == 0 or columns.at + (first - 1) * columns.stride < 0
  require end >= kernel.weights.size or columns.at + end * columns.stride >= columns.samples.size
  claim columns.only_need(kernel, first, end)

  (size, last) = (kernel.weights.size, max(first, end))
  prove every lane in 0..64 {
    columns.sum(kernel, first, lane) == 0
      and columns.sum(kernel, last, lane) == columns.sum(kernel, size, lane)
  } by {
    skipped_taps(columns, kernel, 0, first, lane)
    skipped_taps(columns, kernel, min(last, size), max(last, size), lane)
  }
}

// The lane of samples that's added up in lane `k` of vector `i` of the unrolled code's sums.
spec fn lane_of(lanes: Int, i: Int, k: Int) -> Int {
  if lanes == 32 { k % 16 * 2 + k / 16 } else { 2 * k + i }
}

// Of each pair of factors, the one for that lane is the negated weight, and the other is 0.
spec fn weighs_lanes(factors: [i8; 64], lanes: Int, i: Int, weight: Int) -> Bool {
  opaque

  every k in 0..32 {
    if lane_of(lanes, i, k) % 2 == 0 {
      factors[2 * k] == -weight and factors[2 * k + 1] == 0
    } else {
      factors[2 * k] == 0 and factors[2 * k + 1] == -weight
    }
  }
}

spec fn pair_product(row: [u8; 64], factors: [i8; 64], k: Int) -> Int {
  opaque

  require 0 <= k < 32

  Int(row[2 * k]) * factors[2 * k] + Int(row[2 * k + 1]) * factors[2 * k + 1]
}

spec fn Columns.has_summed(
  self,
  sums: [u16; 32],
  kernel: Kernel,
  lanes: Int,
  i: Int,
  taps: Int,
) -> Bool {
  every k in 0..32 { sums[k] == 128 + @sum(kernel, taps, lane_of(lanes, i, k)) }
}

proof fn products_are_terms(
  columns: Columns,
  kernel: Kernel,
  row: [u8; 64],
  factors: [i8; 64],
  lanes: Int,
  i: Int,
  tap: Int,
) {
  require lanes is 32 | 64, 0 <= i < lanes / 32, tap >= 0
  require weighs_lanes(factors, lanes, i, weight_of(kernel, tap))
  require every k in 0..64 {
    row[k] == columns.sample(tap, if lanes == 32 { k % 32 } else { k })
  }

  claim every k in 0..32 {
    lane = lane_of(lanes, i, k)
    -32_768 <= pair_product(row, factors, k) <= 0
      and columns.sum(kernel, tap, lane) - pair_product(row, factors, k)
        == columns.sum(kernel, tap + 1, lane)
  }
}

// One call of the pass.
spec data Job { down: Down, shape: Shape, band: Band }

spec fn Job.level(self, row: Int, x: Int) -> u8 {
  column_level(
    @shape,
    @down.kernel,
    @shape.left + x,
    (@band.top + row) * @down.scale + @down.kernel.first,
  )
}

// Where a row's first tap reads.
spec fn Job.start_of(self, row: Int) -> Int {
  ((@band.top + row) * @down.scale + @down.kernel.first - @shape.top) * @shape.stride
}

spec fn Job.has_written(self, out: [u8], rows: Int) -> Bool {
  @band.is_near(@shape, @down.scale)
    and out.size >= @band.rows * @band.pitch + overrun
    and has_clear_gaps(out, @shape.width, @band.pitch)
    and has_rows(out, @down.kernel, @down.scale, @shape, @band, rows)
}

proof fn starts_nearby(job: Job, row: Int) {
  require job.band.is_near(job.shape, job.down.scale), 0 <= row <= job.band.rows
  claim job.start_of(row).abs() <= 1 << 57
}

proof fn lanes_are_columns(job: Job, columns: Columns, row: Int, x: Int) {
  spec shape = job.shape

  require not shape.spec_is_empty(),
    x >= 0,
    columns.at == job.start_of(row) + x,
    columns.stride == shape.stride
  require columns.samples == shape.samples[..(shape.height - 1) * shape.stride + shape.width]

  claim every lane in 0..shape.width - x {
    columns.mean(job.down.kernel, lane) == job.level(row, x + lane)
  } by {
    kernel = job.down.kernel
    top = (job.band.top + row) * job.down.scale + kernel.first
    values = column(shape, shape.left + x + lane, top, kernel.weights.size)
    prove every tap in 0..kernel.weights.size { columns.sample(tap, lane) == values[tap] }

    prove every taps in 0..kernel.weights.size + 1 {
      columns.sum(kernel, taps, lane) == kernel_sum(kernel.weights, values, taps)
    }
  }
}

// Writing a row, and any number of zeros after it, harms neither the gaps nor the earlier rows.
proof fn row_is_written(job: Job, out: [u8], before: [u8], row: Int) {
  spec (width, pitch) = (job.shape.width, job.band.pitch)

  require row >= 0, job.has_written(before, row), out.size == before.size
  require every i, level in out {
    if i < row * pitch {
      level == before[i]
    } else if i < row * pitch + width {
      level == job.level(row, i - row * pitch)
    } else {
      level == 0 or level == before[i]
    }
  }

  claim job.has_written(out, row + 1)
}
