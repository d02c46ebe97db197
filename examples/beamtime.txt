# Six minutes of a night shift. Ana is at the synchrotron, and Bo and Chen follow from home.

writer beamline
writer lund
writer osaka
mirror cloud

# Each link has its delay in one direction. Lund and Osaka hear of each other through the others.
link beamline lund 15ms
link beamline osaka 130ms
link beamline cloud 10ms
link lund cloud 20ms
link osaka cloud 110ms

set loss 2%
set skew 200ms
clock osaka ahead 150ms

reader ana at beamline wants under 1m within 500ms, any
reader bo at lund wants under 20s within 100ms, under 2m within 1s
reader chen at osaka wants under 1m within 500ms, any within 2s

at 2s edit beamline lysozyme-7 mounted on puck 3, at 100 K
at 21s read ana lysozyme-7
at 22s read chen lysozyme-7

# The replica at the beamline crashes, so Ana has to ask another.
at 41s edit lund lysozyme-7 ice rings in the test shot, please anneal
at 52s crash beamline for 15s
at 53s read ana lysozyme-7
at 55s edit beamline lysozyme-7 annealed for 3 s
at 1m10s edit beamline lysozyme-7 annealed for 3 s

# Osaka is cut off. Nobody can tell whether it has edited anything, so every replica ages.
at 1m30s cut beamline osaka for 2m30s
at 1m30s cut osaka cloud for 2m30s
at 1m40s edit osaka lysozyme-7 annealing cracked our last one, use the spare crystal
at 1m45s read bo lysozyme-7
at 2m05s read bo lysozyme-7
at 2m28s read ana lysozyme-7
at 3m45s read bo lysozyme-7

# Osaka is back, and its warning gets through.
at 4m25s read ana lysozyme-7

# Chen's own replica is down, and the way to the cloud is slow.
at 5m edit beamline lysozyme-7 spare mounted, diffracts to 1.4 angstrom
at 5m31s crash osaka for 20s
at 5m31s slow osaka cloud by 400ms for 20s
at 5m32s read chen lysozyme-7
at 6m read chen lysozyme-7
