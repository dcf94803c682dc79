// Numbers that are joined into sets, to find which of them end up together.
//
// The claims speak of *marks*, which have a Bool for each number. Marks `fit` the sets if each set
// is all marked or all unmarked.

// Each number points to a smaller one in its set, or else to itself.
pub type Sets { parents: List<Size> }
  claim every number, parent in @parents { parent <= number }

pub spec fn Sets.size(self) -> Int { @parents.size }

pub spec fn Sets.fit(self, marks: [Bool]) -> Bool { are_shared(@parents, marks) }

spec fn are_shared(parents: [Size], marks: [Bool]) -> Bool {
  marks.size == parents.size
    and every number, parent in parents { parent < marks.size and marks[parent] == marks[number] }
}

// Each number starts in a set of its own.
pub fn Sets.new(size: Size) -> Sets {
  claim result.size() == size
  claim every marks: List<Bool> { result.fit(marks) == (marks.size == size) }

  Sets { parents: List.filled_by(size, number => Size(number)) }
}

pub fn Sets.join(edit self, a: Size, b: Size) {
  require a < @parents.size, b < @parents.size
  claim @size() == (old self).size()
  claim every marks: List<Bool> {
    @fit(marks) == ((old self).fit(marks) and marks[a] == marks[b])
  }

  first = find_root(edit @parents, a)
  second = find_root(edit @parents, b)
  @parents[max(first, second)] = min(first, second)
}

// Halves the path on its way, so that later searches are short.
fn find_root(edit parents: [Size], start: Size) -> Size {
  proved require start < parents.size and every number, parent in parents { parent <= number }
  claim every number, parent in parents { parent <= number }
  claim result <= start and parents[result] == result
  claim every number in 0..parents.size {
    (parents[number] == number) == ((old parents)[number] == number)
  }

  claim every marks: List<Bool> {
    are_shared(parents, marks) == are_shared(old parents, marks)
      and if are_shared(parents, marks) { marks[result] == marks[start] }
  }

  var at = start
  while parents[at] != at {
    next = copy parents[parents[at]]
    parents[at] = next

    at = next
  }

  at
}

// Marks 0's set, and no other.
pub fn Sets.with_zero(self) -> List<Bool> {
  require @parents.size > 0
  claim @fit(result) and result[0]
  claim every marks: List<Bool> {
    if @fit(marks) and marks[0] { are_among(result, marks) }
  }

  var found = List<Bool>()
  for number, parent in @parents {
    found.push(if parent == number { number == 0 } else { found[parent] })
  }

  found
}

// Two numbers are in one set if no marks that fit tell them apart.
pub spec fn Sets.are_together(self, a: Int, b: Int) -> Bool {
  every marks: List<Bool> {
    if @fit(marks) { is_marked(marks, a) == is_marked(marks, b) }
  }
}

pub spec fn is_marked(marks: [Bool], number: Int) -> Bool {
  0 <= number < marks.size and marks[number]
}

// The smallest number in each number's set.
pub fn Sets.roots(self) -> List<Size> {
  claim result.size == @size()
  claim every a in 0..result.size {
    every b in 0..result.size { (result[a] == result[b]) == @are_together(a, b) }
  }

  var found = List<Size>()
  for number, parent in @parents {
    invariant found.size == number
    invariant every done in 0..number {
      found[done] <= done and found[@parents[done]] == found[done]
    }

    invariant every marks: List<Bool> {
      if @fit(marks) {
        every done in 0..number { marks[found[done]] == marks[done] }
      }
    }

    found.push(if parent == number { number } else { found[parent] })
  }

  prove every a in 0..found.size {
    every b in 0..found.size {
      if @are_together(a, b) { found[a] == found[b] }
    }
  } by {
    spec own = found.map(root => root == found[a])
    prove @fit(own)
  }

  found
}

pub spec fn are_among(marks: [Bool], others: [Bool]) -> Bool {
  marks.size <= others.size and every number, is_marked in marks { not is_marked or others[number] }
}
