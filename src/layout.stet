// Places the cuts around a set of logs, and accounts for the rest of the stem as waste.
import json { Json }
import ./logs { Log, are_spaced }
import ./stem { Position }

pub data Span { from: Position, to: Position } where from <= to

Span is Json {
  from as "from_mm"
  to as "to_mm"
}

// Both lists run from the butt upward. A cut's span is the wood that it destroys.
pub data Layout { cuts: List<Span>, waste: List<Span> }

// How many logs, cuts and stretches of waste include the millimeter that begins at `at`.
pub spec fn uses_of(at: Int, logs: [Log], cuts: [Span], waste: [Span]) -> Int {
  logs.count(log => log.from <= at < log.to)
    + cuts.count(cut => cut.from <= at < cut.to)
    + waste.count(span => span.from <= at < span.to)
}

pub spec fn total_length(spans: [Span]) -> Int { spans.sum(span => span.to - span.from) }

// Each end of the log is one of the stem's own ends, or has a cut against it.
pub spec fn is_cut_free(log: Log, cuts: [Span], top: Int) -> Bool {
  (log.from == 0 or any cut in cuts { cut.to == log.from })
    and (log.to == top or any cut in cuts { cut.from == log.to })
}

// A cut takes a whole kerf, or less if the saw overhangs an end of the stem or the cut before it.
pub spec fn has_fair_width(cuts: [Span], index: Int, kerf: Int, top: Int) -> Bool {
  require 0 <= index < cuts.size

  cut = cuts[index]
  overhangs = cut.from == 0 or cut.to == top or (index > 0 and cuts[index - 1].to == cut.from)
  cut.to - cut.from == kerf or (overhangs and 0 < cut.to - cut.from < kerf)
}

// The cut is against an end of some log, which isn't already free as an end of the stem.
pub spec fn frees_a_log(cut: Span, logs: [Log], top: Int) -> Bool {
  any log in logs { cut.from == log.to < top or 0 < log.from == cut.to }
}

// The stretch is at least a kerf away from the log, so that neither of the log's cuts reaches it.
pub spec fn is_clear_of(log: Log, from: Int, to: Int, kerf: Int) -> Bool {
  to + kerf <= log.from or log.to + kerf <= from
}

// The cuts run from the butt upward, and none is listed twice, even if it has no width.
pub spec fn are_in_order(cuts: [Span]) -> Bool {
  every i in 1..cuts.size {
    cuts[i - 1].to <= cuts[i].from and cuts[i - 1].from < cuts[i].from
  }
}

// The stretches run from the butt upward. None is empty, and none is split in two.
pub spec fn are_whole_and_in_order(waste: [Span]) -> Bool {
  (every span in waste { span.from < span.to })
    and every i in 1..waste.size { waste[i - 1].to < waste[i].from }
}

pub fn lay_out(logs: [Log], kerf: Position, top: Position) -> Layout {
  proved require are_spaced(logs, kerf) and every log in logs { log.from < log.to <= top }
  claim logs.sum(log => log.to - log.from) + total_length(result.cuts) + total_length(result.waste)
    == top
  claim every at in 0..top { uses_of(at, logs, result.cuts, result.waste) == 1 }
  claim every log in logs { is_cut_free(log, result.cuts, top) }
  claim every index in 0..result.cuts.size { has_fair_width(result.cuts, index, kerf, top) }
  claim every cut in result.cuts { frees_a_log(cut, logs, top) }
  claim every span in result.waste {
    every log in logs { is_clear_of(log, span.from, span.to, kerf) }
  }

  claim are_in_order(result.cuts) and are_whole_and_in_order(result.waste)

  var layout = Layout { cuts: [], waste: [] }, end: Position = 0
  for index, log in logs {
    invariant end == if index == 0 { 0 } else { logs[index - 1].to }
    invariant logs[..index].sum(done => done.to - done.from)
        + total_length(layout.cuts)
        + total_length(layout.waste)
      == end
    invariant every at in 0..top {
      uses_of(at, logs[..index], layout.cuts, layout.waste) == Int(at < end)
    }

    invariant every i in 0..index { is_cut_free(logs[i], layout.cuts, end) }
    invariant every cut in layout.cuts { cut.to < end and frees_a_log(cut, logs, top) }
    invariant every span in layout.waste {
      span.to < end and every other in logs { is_clear_of(other, span.from, span.to, kerf) }
    }

    invariant are_in_order(layout.cuts) and are_whole_and_in_order(layout.waste)

    layout.fill(Span { from: end, to: log.from }, kerf, top)
    end = log.to
  }

  layout.fill(Span { from: end, to: top }, kerf, top)
  layout
}

// Each end of a gap is against a log, unless it's an end of the stem. One cut frees both logs if
// they're just a kerf apart.
fn Layout.fill(edit self, gap: Span, kerf: Position, top: Position) {
  if gap.to == 0 or gap.from == top { return }
  var rest = gap
  if gap.from > 0 {
    rest.from = min(gap.from + kerf, gap.to)
    @cuts.push(Span { from: gap.from, to: rest.from })
  }

  if gap.to < top and rest.from < gap.to {
    rest.to = max(gap.to - kerf, rest.from)
    @cuts.push(Span { from: rest.to, to: gap.to })
  }

  if rest.from < rest.to { @waste.push(rest) }
}

// Wood that's a kerf or more from every log is in no log, and no cut is wide enough to reach it.
pub proof fn clear_wood_is_waste(logs: [Log], layout: Layout, kerf: Position, top: Position) {
  require every at in 0..top { uses_of(at, logs, layout.cuts, layout.waste) == 1 }
  require every index in 0..layout.cuts.size { has_fair_width(layout.cuts, index, kerf, top) }
  require every cut in layout.cuts { frees_a_log(cut, logs, top) }
  require every log in logs { log.from < log.to }
  claim every at in 0..top {
    if (every log in logs { is_clear_of(log, at, at + 1, kerf) }) {
      any span in layout.waste { span.from <= at < span.to }
    }
  }
}
