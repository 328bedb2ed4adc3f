// Separates a nested value into flat leaves and a reusable shape, stretches shallow trees over deep
// ones, swaps inner and outer levels, and chooses leaves and gives settings by pattern.

pub module

part scalars, discrete, read_back, comparing, keys, key_text
part tree, shape, paths, mismatch, stretch, levels, sharing, stack
part nested, heap, weights
part patterns, places, settings, selection, routes
part laws, proofs/shapes, proofs/maps, proofs/stretching
part proofs/transposing, proofs/stacking, proofs/selecting

import json
import scan { Scanner }
import type_parts { Array, Each, Nothing, Refused, Unmet }
