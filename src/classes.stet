// Groups faces whose edges are alike, so that one correction can serve many pairs.

import ./faces { Face, Samples }
import ./white { fine }

// `of_face` gives each face's class, and `members` each class's faces. A face is its position.
pub data Classes { of_face: List<Size>, members: List<List<Size>> }

// Each face joins the class of its group whose first member it's most like, if they're alike
// enough. Comparing with that one member keeps a class from drifting by small steps, as from an o
// to an n.
pub fn Classes.group(faces: Set<Face>) -> Classes {
  // Faces of one group that are sampled the same are in one class, whatever else sets them apart.
  claim result.of_face.size == faces.size and every i in 0..faces.size {
    every j in 0..faces.size {
      (one, other) = (faces.key_at(i), faces.key_at(j))
      if one.group() == other.group() and one.profile() == other.profile() {
        result.of_face[i] == result.of_face[j]
      }
    }
  }

  var of_face = List<Size>(), members = List<List<Size>>()
  var classes_by_group = Map<Size?, List<Size>>(), class_by_samples = Map<Samples, Size>()
  for at in 0..faces.size {
    invariant of_face.size == at and every i in 0..at {
      class_by_samples.get(faces.key_at(i).samples()) == of_face[i]
    }

    face = faces.key_at(at)

    // The same samples are only judged once, because a nearer class may have begun since. The
    // margin is left out of this key, or a set width could change a class.
    samples = face.samples()
    if class_by_samples.get(samples) is some(class) {
      of_face.push(class)
      members[class].push(at)
      continue
    }

    eye = face.view().standard.eye

    // On real fonts this gives the shortest tables, almost whatever the tolerance. Tighter classes
    // need more corrections, and looser ones more exceptions.
    limit = eye.depth * fine / 5
    edit classes = classes_by_group.get_or_insert(face.group(), [])
    differences = classes.map(
      class => eye.difference(faces.key_at(members[class][0]).view().edge, face.view().edge)
    )
    if differences.find_min_by(difference => difference) is some(nearest)
        and differences[nearest] <= limit {
      of_face.push(classes[nearest])
      members[classes[nearest]].push(at)
    } else {
      classes.push(members.size)
      of_face.push(members.size)
      members.push([at])
    }

    class_by_samples[samples] = of_face[at]
  }

  Classes { of_face, members }
}
