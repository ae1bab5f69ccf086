// The state of the whole program. This module knows nothing about drawing or keys.
import ./game { Game }
import ./piece { Piece }
import ./songs { Song }

pub type Screen = menu | stage(Game)

pub data App { pieces: List<Piece>, selected: Size = 0, screen: Screen = :menu }

pub fn App.new() -> App {
  App {
    pieces: Song.all.map(song => Piece.new(song.title, song.notes) catch e {
      panic("{song.title}: {e.message}")
    }),
  }
}

pub fn App.piece(self) -> edit Piece { @pieces[@selected] }

pub fn App.play(edit self, clock: Int) { @screen = :stage(Game.new(@piece().offer(), clock)) }
