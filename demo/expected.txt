 ruby   jade   .      opal
 jade   ruby  [ruby]  .
 opal   .      jade   jade*
The cursor links to byte 28, and the beam to a charge of 90 at byte 39.

Removing Cell.charge...
Refused: Beam@72.power is required, and its target Board@16.cells[2][3].charge would be removed.

Growing the board, and reworking its cells...
The buffer goes from 80 to 248 bytes.
Committing needs 1,058 more bytes until it's done.
Lost:
  Cell.gem: 2 values reset, as opal is no longer a choice
  Board.combo: 1 value dropped with the field

 ruby   jade   .      .      .      .
 jade   ruby  [ruby]  .      .      .
 .      .      jade   jade*  .      .
 .      .      .      .      .      .
The cursor links to byte 88, and the beam to a charge of 90 at byte 144.
