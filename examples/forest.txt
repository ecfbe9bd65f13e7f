# A forest wall stands on the floor, with a moon hidden above it.
WINCH left at=-4,2,18 capacity=250 speed=1.5
WINCH right at=4,2,18 capacity=250 speed=1.5
WINCH spot at=1,2,18 capacity=60 speed=2
PIECE forest on=left,right size=10,0.2,5 weight=300 height=0
PIECE moon on=spot size=2,0.2,2 weight=25 height=8

# Flying the forest out by itself would hit the moon.
CUE reveal forest to=7
CHECK reveal

# It works if the moon goes too, and the forest can end up on a slant.
CUE reveal forest to=left:6,right:7; moon to=14
CHECK reveal
GO reveal

# On its way back in, one end lands on a ladder that somebody left out.
OBSTRUCT left 3
CUE restore forest to=0
GO restore
STATUS
