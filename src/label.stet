// How a refusal or a gap names what a piece comes close to. Pieces and fixed things share their
// names, but a winch may have the same name as either.

pub type Kind = piece_or_fixed | winch

pub data Label { name: Text, kind: Kind = :piece_or_fixed }
