// The chains that the search looks through are just those that the definitions name.
part of chains

proof fn offers_the_either_ors(board: Board, either_or: EitherOr) {
  require board.is_tidy()
  claim board.offers(either_or) == is_either_or(board, either_or)

  EitherOr { first, second } = either_or
  prove every house: House {
    board.leaves_two(either_or, :home_in(house, first.digit))
      == are_only_places(board, first, second, house)
  }

  two_in_a_square(board, either_or)
}

proof fn two_in_a_square(board: Board, either_or: EitherOr) {
  require board.is_tidy()

  spec first = either_or.first
  spec second = either_or.second
  claim board.leaves_two(either_or, :digit_for(first.square))
    == (second.square == first.square and has_just(board, first.square, first.digit, second.digit))

  prove every digit: Digit {
    Need.digit_for(first.square).is_met_by(Mark { square: first.square, digit })
  }
}

pub proof fn kinds_are_as_defined(board: Board, kind: ChainKind, chain: [EitherOr], mark: Mark) {
  require board.is_tidy()
  claim kind.crosses_out(chain, board, mark)
    == (is_lost_to_chain(board, mark, chain)
      and (kind == :mixed or technique_of(chain).chain_kind() == kind))

  prove every it in chain { board.offers(it) == is_either_or(board, it) } by {
    offers_the_either_ors(board, it)
  }
}
