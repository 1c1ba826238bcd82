// Decides whether a near stretch, which ends a few grams out, is repacking.

part of matching

// The near stretches that one matching may take for repacking, in the order of `Stretches.near`.
// It looks ahead as if they all were, so it needs the changes that are in them.
type Leeway { stretches: List<Stretch> = [], changes: Set<Int> = Set() }

fn Leeway.new(stretches: [Stretch]) -> Leeway {
  claim result.stretches == stretches

  var changes = Set<Int>(), until = 0
  for stretch in stretches {
    for index in max(stretch.first, until)..stretch.end { changes.add(index) }
    until = max(until, stretch.end)
  }

  Leeway { stretches, changes }
}

// `strict` was matched with no leeway. Its answer stands for a stretch in which it has nothing but
// drift, repacking that did come back, and packing into an own bag. This returns the others.
fn Scene.needing_leeway(self, strict: Bagging) -> List<Stretch> {
  claim every stretch in result { @stretches.near.has(stretch) }

  if @stretches.near.is_empty() { return [] }

  var others_before: List<Int> = [0]
  for index, step in strict.steps {
    move = step.move
    is_last_bag = @last_bags.has(index) and move.added.any(thing => thing.kind is :bag)
    stands = move == Move {} or move.is_repacking() or is_last_bag
    others_before.push(others_before[index] + if stands { 0 } else { 1 })
  }

  @stretches.near.filter(stretch => others_before[stretch.first] < others_before[stretch.end])
}

fn Scene.may_have_goods(self, books: Bagging, stretch: Stretch, edit goods_at: Int?) -> Bool {
  if @extra_may_be_goods(books, stretch) { return true }

  // Without this, stretches that lie one inside another would take quadratic time.
  if goods_at is some(index)
      and stretch.first <= index < stretch.end
      and @change_may_be_goods(books, stretch, index) {
    return true
  }

  goods_at = @find_goods(books, stretch) else return false
  true
}

fn beginning_with(near: [Stretch], first: Size) -> [Stretch] {
  rest = near[near.partition_point(stretch => stretch.first < first)..]
  rest[..rest.partition_point(stretch => stretch.first == first)]
}

// `packed` is `shorter` and its stragglers. If `shorter` is a near stretch, they'd be taken for the
// bag. So a bag that went down by itself, and weighs what was gained, settles it.
fn Scene.outranks_leeway(self, packed: Regrouped, shorter: Stretch) -> Bool {
  extra = packed.stretch.extra
  beginning_with(@stretches.near, shorter.first).any(near => near.end == shorter.end)
    and packed.moves.any(move => {
      is_alone = move.returned.is_empty() and move.form != :nameless_repacking
      is_alone and move.added.any(bag => (bag.grams - extra).abs() <= 2 * @noise)
    })
}

// A stretch ends where the scale comes closest, unless what's still missing then, or what goes down
// after that, fits its things.
fn Scene.goes_on(self, books: Bagging, shorter: Stretch, longer: Stretch) -> Bool {
  on_scale = recent_things(books, is_on_scale: true)
  weights = [-shorter.extra, longer.extra - shorter.extra]
  longer.extra.abs() < shorter.extra.abs()
    or weights.any(grams => find_group(books.things, on_scale, grams, @noise) is not none)
}

// Returns the near stretch that begins with the next change, if it can't have new goods in it.
fn Scene.near_repacking(self, books: Bagging, edit goods_at: Int?) -> Stretch? {
  claim if result is some(stretch) { @leeway.stretches.has(stretch) }

  var found: Stretch? = none
  for stretch in reverse beginning_with(@leeway.stretches, books.steps.size) {
    if found is some(shorter) and not @goes_on(books, shorter, stretch) { break }
    if not @may_have_goods(books, stretch, edit goods_at) { found = stretch }
  }

  found
}

// Whether a near stretch is repacking depends on what's bagged by then, and that depends on which
// later changes are placements. So this supposes that each is repacking, and matches again without
// those that weren't. A sale in which none was gets just the answer that it has with no leeway.
fn Scene.match_with_leeway(self) -> Bagging {
  proved require @has_real_stretches()
  claim result.steps.size == @changes.size
  claim @accounts_for(result.steps) and @heeds_repacking_and_emptying(result.steps)
  claim if in_time_order(@sale.voids, void => void.at) { heeds_voids(result, @sale.voids) }

  var books = @match_all().0
  var near = @needing_leeway(books), supposed = List<Stretch>()
  while near != supposed {
    supposed = near
    last_bags = @stretches.last_bags(supposed, @changes, @scans)
    (books, near) = Scene { ..self, leeway: Leeway.new(supposed), last_bags }.match_all()
  }

  books
}
