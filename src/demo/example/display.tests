expect braille(Bitmap.parse("#..\n#..\n...\n.##\n#..")) == "⢃⡀\n⠁\u{2800}"
expect pbm(Bitmap.parse("#..\n.##")) == "P1\n3 2\n011\n100"
