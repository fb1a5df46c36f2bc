/* Both labels take the same room, so signing off moves no boxes. */
.on-air { min-width: 9rem }
