// Writes out a board for the planner's tests, with a letter for each operation.
import ./series { Recipe, Recipes }

// Each jig is its id, what it needs and what it provides.
pub fn recipes_of(jigs: [(Str, Str, Str)]) -> Recipes {
  Map.of(jigs, ((id, needs, provides)) => {
    (Text(id), Recipe { needs: letters(needs), provides: letters(provides) })
  })
}

pub fn letters(text: Str) -> List<Text> { List.filled_by(text.size, i => Text(text[i..i + 1])) }
