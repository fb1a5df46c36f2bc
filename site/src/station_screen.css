/* There's room for any call sign and "Signed off" in one line, so signing off moves no boxes. */
.station { flex-basis: 17rem }
