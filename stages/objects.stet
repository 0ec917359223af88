// Gives each of a layer's objects one number, so that the other stages can take it for a frame.
//
// Two of a layer's pixels are of the same object only if their numbers match in layer 0 too.

import parallel
import ../frame { Frame }
import ../layers { are_whole }
import ../model/layers as model { are_numbered, is_numbering }

// Returns new object numbers for each layer after the first, which keeps its own.
pub fn number_objects(layers: [Frame]) -> List<List<u32>> {
  proved require are_whole(layers)

  claim result.size == layers.size - 1
  claim every i, objects in result {
    is_numbering(objects, layers[0].object, layers[i + 1].object)
  }

  parallel.filled_by(layers.size - 1, i => number_pairs(layers[0].object, layers[i + 1].object))
}

// Returns the layers with the numbers from `number_objects`.
pub fn with_objects(layers: [Frame], objects: [List<u32>]) -> List<Frame> {
  claim if are_whole(layers) and objects.size == layers.size - 1 and every i, found in objects {
    is_numbering(found, layers[0].object, layers[i + 1].object)
  } {
    are_numbered(result, layers)
  }

  List.filled_by(layers.size, i => {
    if i == 0 { layers[0] } else { Frame { ..layers[i], object: objects[i - 1] } }
  })
}

fn number_pairs(first: [u32], own: [u32]) -> List<u32> {
  require first.size == own.size

  claim is_numbering(result, first, own)

  var objects = List.filled(own.size, u32(0)), numbers = Numbers {}, number: u32 = 0
  for pixel in 0..own.size {
    invariant every done in 0..pixel {
      numbers.known.get((first[done], own[done])) == objects[done]
    }

    invariant pixel == 0 or number == objects[pixel - 1]

    // Nearly every pixel is on the same object as the one before it.
    if pixel == 0 or first[pixel] != first[pixel - 1] or own[pixel] != own[pixel - 1] {
      number = numbers.of((first[pixel], own[pixel]))
    }

    objects[pixel] = number
  }

  objects
}

// The pairs that have been seen. They're numbered from 0 up, so no two can get the same number.
type Numbers { known: Map<(u32, u32), u32> = Map() }
  claim every pair, number in @known {
    number < @known.size and every other, its in @known { other == pair or its != number }
  }

fn Numbers.of(edit self, pair: (u32, u32)) -> u32 {
  claim @known.get(pair) == result
  claim every other, number in old @known { @known.get(other) == number }

  if @known.get(pair) is some(number) { return number }

  number = u32(@known.size)
  @known[pair] = number
  number
}
