// Shows that a piece's walk composes to the same rotation in the whole network.

part of pieces

pub proof fn compose_alike(piece: Piece, whole: Network, own: [Hop], in_whole: [Hop]) {
  require piece.is_from(whole), piece.renumbers(own, in_whole)
  claim identical(basis.composed(piece.network.links, own), basis.composed(whole.links, in_whole))

  if own.size > 0 {
    compose_alike(piece, whole, own[..own.size - 1], in_whole[..own.size - 1])
  }
}
