part of tracks

proof fn unpack_weights(track: Track) {
  claim every at, weight in track.weights {
    weight == heavy_mark or own_weight(track.heavy, track.weights, at) == weight
  }

  claim every step in track.heavy {
    own_weight(track.heavy, track.weights, step.at) == step.weight
  }

  claim every at in 0..track.lows.size {
    track.weight_of(at) == own_weight(track.heavy, track.weights, at) * track.copies
  }
}
