// Why a batch of arrays has arrived once their elements have, in batches of their own.

part of carry

// The first `length` elements of each array in a batch.
spec data Run { batch: List<Move>, offset: Move, element: Mapping, length: Int }

spec fn Run.from(self, at: Int, i: Int) -> Int {
  (@batch.get(at)?.from else 0) + i * @element.old_size
}

spec fn Run.to(self, at: Int, i: Int) -> Int { (@batch.get(at)?.to else 0) + i * @element.new_size }

spec fn Run.is_sound(self, survey: Survey) -> Bool {
  is_planned(survey, @element)
    and @length >= 0
    and (every j in 0..@batch.size {
      every k in 0..@length {
        survey.migration()
          .has_old(Part { at: @from(j, k) + @offset.from, shape: @element.old_shape })
      }
    })
    and are_apart(@batch, @length * @element.new_size)
    and every move in @batch {
      move.from + @offset.from + @length * @element.old_size <= survey.bytes.size
        and move.to + @offset.to + @length * @element.new_size <= survey.new_size
    }
}

// Whether element `k` of array `j` is one of those before element `i` of array `at`.
spec fn Run.is_before(self, j: Int, k: Int, at: Int, i: Int) -> Bool {
  0 <= j < @batch.size and 0 <= k < @length and (j < at or (j == at and k < i))
}

spec fn Run.is_element(self, move: Move, j: Int, k: Int) -> Bool {
  move.from == @from(j, k) and move.to == @to(j, k)
}

// The waiting elements are in order, and come before element `i` of array `at`.
spec fn Run.has(self, at: Int, i: Int, waiting: [Move]) -> Bool {
  are_apart(waiting, @element.new_size) and every move in waiting {
    any j in 0..@batch.size {
      any k in 0..@length { @is_before(j, k, at, i) and @is_element(move, j, k) }
    }
  }
}

spec fn Run.has_element(self, survey: Survey, bytes: [u8], j: Int, k: Int) -> Bool {
  has_arrived(
    survey.migration(),
    bytes,
    @element,
    @from(j, k) + @offset.from,
    @to(j, k) + @offset.to,
  )
}

// Every element before element `i` of array `at` has arrived or is waiting.
spec fn Run.is_carried(
  self,
  survey: Survey,
  before: [u8],
  after: [u8],
  at: Int,
  i: Int,
  waiting: [Move],
) -> Bool {
  changes_only(before, after, @batch, @offset.to, @length * @element.new_size)
    and every j in 0..@batch.size {
      every k in 0..@length {
        if @is_before(j, k, at, i) {
          @has_element(survey, after, j, k) or any move in waiting { @is_element(move, j, k) }
        }
      }
    }
}

proof fn is_a_run(survey: Survey, mapping: Mapping, change: ArrayChange, run: Run) {
  require is_planned(survey, mapping),
    identical(mapping.change, :array(change)),
    is_batch(survey, run.batch, run.offset, mapping)
  require identical(survey.plan.mappings.get(change.element), run.element),
    run.length == change.kept_length
  claim run.is_sound(survey) and run.length * run.element.new_size <= mapping.new_size

  prove is_planned(survey, run.element)
  prove every j in 0..run.batch.size {
    every k in 0..run.length {
      survey.migration()
        .has_old(Part { at: run.from(j, k) + run.offset.from, shape: run.element.old_shape })
    }
  } by {
    array = Part { at: run.batch[j].from + run.offset.from, shape: mapping.old_shape }
    rules.child_gives_value(survey.migration(), array, :element(k))
  }

  prove run.length * run.element.new_size <= mapping.new_size
}

proof fn element_is_inside(run: Run, j: Int, k: Int) {
  require 0 <= j < run.batch.size, 0 <= k < run.length
  claim run.batch[j].from <= run.from(j, k)
  claim run.from(j, k) + run.element.old_size
    <= run.batch[j].from + run.length * run.element.old_size
  claim run.batch[j].to <= run.to(j, k)
  claim run.to(j, k) + run.element.new_size <= run.batch[j].to + run.length * run.element.new_size
}

proof fn gathers(
  survey: Survey,
  run: Run,
  first: [u8],
  bytes: [u8],
  at: Int,
  i: Int,
  waiting: [Move],
  more: [Move],
) {
  require run.is_sound(survey),
    run.has(at, i, waiting),
    0 <= at < run.batch.size,
    0 <= i < run.length
  require more.size == waiting.size + 1,
    more.size <= batch_size,
    waiting.is_prefix_of(more),
    run.is_element(more[waiting.size], at, i)
  claim run.has(at, i + 1, more) and is_batch(survey, more, run.offset, run.element)
  claim if run.is_carried(survey, first, bytes, at, i, waiting) {
    run.is_carried(survey, first, bytes, at, i + 1, more)
  }

  prove every j in 0..run.batch.size {
    every k in 0..run.length {
      if run.is_before(j, k, at, i) { run.to(j, k) + run.element.new_size <= run.to(at, i) }
    }
  }
}

proof fn elements_make_a_batch(survey: Survey, run: Run, at: Int, i: Int, waiting: [Move]) {
  require run.is_sound(survey), run.has(at, i, waiting), 0 < waiting.size <= batch_size
  claim is_batch(survey, waiting, run.offset, run.element)
}

proof fn flushes(
  survey: Survey,
  run: Run,
  first: [u8],
  before: [u8],
  after: [u8],
  at: Int,
  i: Int,
  waiting: [Move],
) {
  require run.is_sound(survey),
    run.has(at, i, waiting),
    run.is_carried(survey, first, before, at, i, waiting)
  require has_carried(survey, before, after, waiting, run.offset, run.element)
  claim run.is_carried(survey, first, after, at, i, [])

  prove every j in 0..run.batch.size {
    every k in 0..run.length {
      if run.is_before(j, k, at, i) { run.has_element(survey, after, j, k) }
    }
  } by {
    if not waiting.any(move => run.is_element(move, j, k)) {
      element_stays(survey, run, before, after, at, i, waiting, j, k)
    }
  }
}

proof fn element_stays(
  survey: Survey,
  run: Run,
  before: [u8],
  after: [u8],
  at: Int,
  i: Int,
  waiting: [Move],
  j: Int,
  k: Int,
) {
  require run.is_sound(survey),
    run.has(at, i, waiting),
    0 <= j < run.batch.size,
    0 <= k < run.length
  require changes_only(before, after, waiting, run.offset.to, run.element.new_size)
  require run.has_element(survey, before, j, k),
    every move in waiting { not run.is_element(move, j, k) }
  claim run.has_element(survey, after, j, k)

  stays(
    survey,
    before,
    after,
    run.element,
    run.from(j, k) + run.offset.from,
    run.to(j, k) + run.offset.to,
  )
}

spec fn Run.has_all(self, survey: Survey, bytes: [u8]) -> Bool {
  every j in 0..@batch.size {
    every k in 0..@length { @has_element(survey, bytes, j, k) }
  }
}

proof fn copied_elements_arrive(survey: Survey, bytes: [u8], run: Run) {
  require run.is_sound(survey), run.element.is_copy
  require are_copied(survey.bytes, bytes, run.batch, run.offset, run.length * run.element.old_size)
  claim run.has_all(survey, bytes)

  prove every j in 0..run.batch.size {
    every k in 0..run.length { run.has_element(survey, bytes, j, k) }
  } by {
    copy_arrives(
      survey,
      bytes,
      run.element,
      run.from(j, k) + run.offset.from,
      run.to(j, k) + run.offset.to,
    )
  }
}

proof fn arrays_arrive(
  survey: Survey,
  bytes: [u8],
  mapping: Mapping,
  change: ArrayChange,
  run: Run,
) {
  require is_planned(survey, mapping),
    identical(mapping.change, :array(change)),
    run.has_all(survey, bytes)
  require identical(survey.plan.mappings.get(change.element), run.element),
    run.length == change.kept_length
  claim have_arrived(survey, bytes, run.batch, run.offset, mapping)

  prove every j, move in run.batch {
    has_arrived(
      survey.migration(),
      bytes,
      mapping,
      move.from + run.offset.from,
      move.to + run.offset.to,
    )
  } by {
    (from, to) = (move.from + run.offset.from, move.to + run.offset.to)
    prove every k in 0..run.length {
      has_arrived(
        survey.migration(),
        bytes,
        run.element,
        from + k * run.element.old_size,
        to + k * run.element.new_size,
      )
    } by {
      prove run.has_element(survey, bytes, j, k)
    }

    array_arrives(survey, bytes, mapping, change, from, to)
  }
}

proof fn array_arrives(
  survey: Survey,
  bytes: [u8],
  mapping: Mapping,
  change: ArrayChange,
  from: Int,
  to: Int,
) {
  require is_planned(survey, mapping),
    identical(mapping.change, :array(change)),
    change.element < survey.plan.mappings.size

  spec element = survey.plan.mappings[change.element]

  require every i in 0..change.kept_length {
    has_arrived(
      survey.migration(),
      bytes,
      element,
      from + i * element.old_size,
      to + i * element.new_size,
    )
  }

  claim has_arrived(survey.migration(), bytes, mapping, from, to)

  prove every path: List<Step> {
    part_has_arrived(survey.migration(), bytes, mapping, from, to, path)
  } by {
    if path.size > 0 and path[0] is :element(i) and 0 <= i < change.kept_length {
      has_part(
        survey.migration(),
        bytes,
        element,
        from + i * element.old_size,
        to + i * element.new_size,
        path[1..],
      )
    }
  }
}
