// The positions from `start` up to, but not including, `end`.
pub data Span { start: Size, end: Size }

pub spec fn is_inside(spans: [Span], span: Span) -> Bool {
  any outer in spans { outer.start <= span.start and span.end <= outer.end }
}
