# A short game with each kind of interrupted turn.
game owls-at-foxes
away abe ben cal dan eli fox gus hal ian pitcher jon
home kit lee max ned oli pat ray sam tom pitcher vic

top 1
ball
single            # abe
strike 1-2        # abe steals second
foul
sub away ben wes  # ben leaves with two strikes,
ball
strike            # so this strikeout is his
ball
ball
pitcher home zed  # vic leaves at 2-0,
ball
ball              # so cal's walk is his
out               # dan
strike
ball 2x           # abe makes the third out, so eli's turn isn't recorded

bottom 1
out
double
out 2-3
out

top 2
ball              # eli starts fresh
home_run
end
