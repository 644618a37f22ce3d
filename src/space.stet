// Which pages of the file may be written. Nothing here is saved: a writer works out the free pages
// from the tree, so a crash can't leak a page or free one that's in use.

pub type PageCount = Int where 0 <= it <= 1 << 32

pub type Space {
  pub readonly page_count: PageCount,
  free: List<u32> = [],  // in descending order, so that the lowest is used first
}
  claim every number in @free { number < @page_count }
  claim every i in 0..@free.size {
    every j in 0..i { @free[j] > @free[i] }
  }

pub spec fn Space.is_used(self, number: u32) -> Bool {
  number < @page_count and not @free.has(number)
}

// Every page of the file starts out as used.
pub fn Space.new(page_count: PageCount) -> Space {
  claim every number: u32 { result.is_used(number) == (number < page_count) }

  Space { page_count }
}

// Frees every page but the live ones.
pub fn Space.keep_only(edit self, is_live: [Bool]) {
  require is_live.size == @page_count
  claim every number: u32 {
    @is_used(number) == (number < is_live.size and is_live[number])
  }

  var free = List<u32>()
  for number in reverse 0..is_live.size {
    if not is_live[number] { free.push(u32(number)) }
  }

  @free = free
}

// Returns a free page, or else one past the end, or none if the page numbers have run out.
pub fn Space.allocate(edit self) -> u32? {
  // No page is given out while it's in use, and so none is given out twice.
  claim if result is some(given) { not (old self).is_used(given) and @is_used(given) }
  claim every number: u32 {
    if (old self).is_used(number) { @is_used(number) }
  }

  claim if result is none { @page_count == 1 << 32 }

  if @free.pop() is some(number) { return number }

  number = try u32.of(@page_count)
  @page_count += 1
  number
}

test "free pages are used from the lowest, before the file grows" {
  var space = Space.new(4)
  space.keep_only([true, false, true, false])
  expect [space.allocate(), space.allocate(), space.allocate()] == [1, 3, 4]
  expect space.page_count == 5
}

test "page numbers run out without wrapping" {
  var space = Space.new(0xffff_ffff)
  expect space.allocate() == 0xffff_ffff
  expect space.allocate() is none
}
