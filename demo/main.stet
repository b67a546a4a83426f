// Asks two questions about a small network of friends, with a product for each, and then asks the
// first again after a new friendship.
import spgemm { Entry, Matrix, multiply }

const names = ["Ada", "Bo", "Cy", "Di", "Ed"]
const friendships = [(0, 1), (0, 2), (1, 2), (1, 3), (2, 3), (3, 4)]

// Returns a matrix with a 1 for each pair of friends, both ways round.
fn adjacency() -> Matrix {
  var rows = List.filled(names.size, List<Entry>())
  for (a, b) in friendships {
    rows[a].push(Entry(b, 1))
    rows[b].push(Entry(a, 1))
  }

  Matrix.from_rows(names.size, rows)
}

fn suggest(friends: Matrix) {
  // The square counts the paths of two steps, which are the friends that two people share. This
  // keeps only each person's best match, leaving out their friends and themselves.
  matches = multiply(friends, friends, exclusion: friends, no_diagonal: true, limit: 1)
  for person, name in names {
    for entry in matches.row(person) {
      Console.print(
        "{name} could meet {names[entry.column]}: {entry.value.with_noun("friend")} in common"
      )
    }
  }
}

fn main() {
  var friends = adjacency()
  suggest(friends)

  // The mask keeps only the paths whose ends are friends too. Each triangle has six of those.
  closed = multiply(friends, friends, mask: friends)
  var paths = 0
  for person in 0..closed.row_count() { paths += closed.row(person).sum(entry => entry.value) }
  Console.print("{(paths / 6).with_noun("triangle")}")

  // A friendship is stored both ways round, so it takes two changes.
  (ada, di) = (0, 3)
  friends.add_at(ada, di, 1)
  friends.add_at(di, ada, 1)
  Console.print("{names[ada]} and {names[di]} become friends")
  suggest(friends)
}
