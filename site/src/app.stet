import ./rules/album
import ./views/picture { Picture }
import ./words

view Page() {
  <main>
    for letter in album.letters key letter.title {
      <Picture
        puzzle={letter.puzzle}
        width={630}
        role="img"
        aria-label={words.describe_picture(letter.puzzle.picture())}
      />
    }
  </main>
}
