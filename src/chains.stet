// Three or more of a kind that are linked are a chain, and no range. Each kind of range has its own
// test for a third:
//
//   two terms            has_third_term          Monday-Wednesday-Friday
//   two bare figures     has_third_figure        1 - 2 - 3
//   an hour and a time   has_third_before_hour   1:30 - 4 - 7:30 p.m.
//                        has_third_after_time    6:30 - 8 p.m. - 9 p.m.
//
// `is_pair_tight` says that the hyphen of the would-be range has no spaces around it.
part of ranges

// Whether the two terms from `first` to `last` are linked to another of their kind.
fn Finder.has_third_term(self, term: Term, first: Int, last: Int, is_pair_tight: Bool) -> Bool {
  earlier = @past_link(first, :before, is_pair_tight)
  if earlier is some(end) and @terms.start_of(term, end) is not none { return true }

  @past_link(last, :after, is_pair_tight) is some(start) and @terms.end_of(term, start) is not none
}

// Whether one figure of a spaced pair is linked to another, on the side away from the pair. The em
// dash in Jan. 8 - 7 - 9 p.m. is no link.
fn Finder.has_third_figure(self, roles: [Role], figure: Int, side: Side) -> Bool {
  link = @story.beside(figure, side)
  @is_link(link, is_pair_tight: false)
    and @story.figure_beside(link, side) is not none
    and not (roles[link] is :em_dash and @parts_label_from_time(roles, link))
}

// Whether a bare hour is linked to a time or a figure before it. An em dash parts it from a figure
// that's no bare hour, as in Room 21 - 6:30 - 8 p.m.
fn Finder.has_third_before_hour(self, roles: [Role], hour: Int, is_pair_tight: Bool) -> Bool {
  link = @story.beside(hour, :before)
  if not @is_link(link, is_pair_tight) { return false }

  earlier = @story.beside(link, :before)
  if @story.at(earlier).kind is not :number { return @terms.start_of(:time, earlier) is not none }

  is_em_dash = roles[link] is :em_dash or @story.at(link).spells("—")
  not is_em_dash or @is_bare_hour(roles, earlier)
}

// Whether the time that ends at `last` is linked to another, with or without an hour between.
fn Finder.has_third_after_time(self, last: Int, is_pair_tight: Bool) -> Bool {
  next = @past_link(last, :after, is_pair_tight) else return false
  past_hour = if is_hour(@story.at(next)) { @past_link(next, :after, is_pair_tight) } else { none }
  @terms.end_of(:time, past_hour else next) is not none
}

// The token on the far side of a link, if there's one on that side of `at`.
fn Finder.past_link(self, at: Int, side: Side, is_pair_tight: Bool) -> Int? {
  link = @story.beside(at, side)
  if @is_link(link, is_pair_tight) { @story.beside(link, side) } else { none }
}

fn Finder.is_link(self, at: Int, is_pair_tight: Bool) -> Bool {
  (mark, left, right) = (@story.at(at), @story.previous(at), @story.next(at))

  // In a chain, a spaced hyphen becomes an em dash and a tight one stays. A second pass has to see
  // the same chain, or it would set the tight one.
  if mark.spells("—") {
    return is_pair_tight and (@dashes is :closed or (left < at - 1 and right > at + 1))
  }

  mark.spells("–") or (mark.spells("-") and not @story.starts_line(at))
}
