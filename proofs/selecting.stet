// Lemmas about the leaves and the blocks that `select` chooses.
part of leaves

proof fn leaving_out_wins(
  skeleton: Tree<()>,
  marks: [(Str, Tree<Bool>)],
  chosen: [Str],
  left_out: [Str],
  route: [Int],
) {
  require marks.size == chosen.size + left_out.size
  require every i, (written, mark) in marks {
    identical(written, (chosen + left_out)[i]) and mark is :leaf(flag) and flag == (i < chosen.size)
  }

  claim latest_value(skeleton, false, marks, route)
    == (any_reaches(skeleton, chosen, route) and not any_reaches(skeleton, left_out, route))

  if left_out.size > 0 {
    leaving_out_wins(
      skeleton,
      marks[..marks.size - 1],
      chosen,
      left_out[..left_out.size - 1],
      route,
    )
  } else if chosen.size > 0 {
    leaving_out_wins(skeleton, marks[..marks.size - 1], chosen[..chosen.size - 1], left_out, route)
  }
}

// `numbered` has the last few of the chosen patterns, backward, each with its number.
proof fn first_pattern_wins(
  skeleton: Tree<()>,
  numbered: [(Str, Tree<Size>)],
  chosen: [Str],
  route: [Int],
) {
  require numbered.size <= chosen.size
  require every i, (written, mark) in numbered {
    identical(written, chosen[chosen.size - 1 - i])
      and mark is :leaf(number)
      and number == chosen.size - 1 - i
  }

  claim latest_value(skeleton, Size(chosen.size), numbered, route) is some(number)
    and chosen.size - numbered.size <= number <= chosen.size
    and (number == chosen.size
      or (steps_of(chosen[number]) is some(steps) and is_reached(skeleton, steps, route)))
    and every i in chosen.size - numbered.size..number {
      not (steps_of(chosen[i]) is some(steps) and is_reached(skeleton, steps, route))
    }

  if numbered.size > 0 {
    first_pattern_wins(skeleton, numbered[..numbered.size - 1], chosen, route)
  }
}

proof fn sizes_find_blocks(blocks: [List<Size>], sizes: [Size]) {
  require sizes.size == blocks.size and every i, block in blocks { sizes[i] == block.size }

  spec joined = blocks.flat_map(block => block)

  claim sizes.sum() == joined.size
  claim every i, block in blocks {
    0 <= sizes[..i].sum() <= joined.size - sizes[i]
      and joined[sizes[..i].sum()..sizes[..i].sum() + sizes[i]] == block
  }

  if blocks.size > 0 {
    sizes_find_blocks(blocks[..blocks.size - 1], sizes[..sizes.size - 1])
  }
}

proof fn blocks_share_nothing(blocks: [List<Size>], block_numbers: [Size]) {
  require every block in blocks { block.strictly_sorted((a, b) => a < b) }
  require every i, block in blocks {
    every position in block { block_numbers.get(position) == i }
  }

  spec joined = blocks.flat_map(block => block)

  claim joined.all_distinct(position => position)
  claim every position in joined {
    block_numbers.get(position) is some(i) and i < blocks.size and blocks[i].has(position)
  }

  claim every block in blocks {
    every position in block { joined.has(position) }
  }

  if blocks.size > 0 {
    blocks_share_nothing(blocks[..blocks.size - 1], block_numbers)
  }
}
