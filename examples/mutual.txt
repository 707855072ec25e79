# Each workflow builds on the other's result, so they finish together or not at all. The cancel
# races with the finish of `platform`, so the ending depends on the seed.
service east
service west

workflow platform on east
  create network lan on west
  create monitor probe on east using web

workflow app on west
  create server web on east using lan

cancel platform at 150
