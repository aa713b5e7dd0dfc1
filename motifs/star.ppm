P6
128 128
255
&J&J&J&J&J&J&J&J&J&J&J&J&J&J&J&J&J&J&J&J&J&J&J&J&J&J&J&J&J&J&J&J&J&J&J&J&J&J&J&J&J&J&J&J&J&J&J&J&J&J&J&J&J&J&J&J&J&J&J&J&J&J&J&J&J&J&J&J&J&J&J&J&J&J&J&J&J&J&J&J&J&J&J&J&J&J&J&J&J&J&J&J&J&J&J&J&J&J&J&J&J&J&J&J&J&J&J&J&J&J&J&J&J&J&J&J&J&J&J&J&J&J&J&J&J&J&J&J&J&J&J&J&J&J&J&J&J&J&J&J&J&J&J&J&J&J&J&J&J&J&J&J&J&J&J&J&J&J&J&J&J&J&J&J&J&J&J&J&J&J&J&J&J&J&J&J&J&J&J&J&J&J&J&J&J&J&J&J&J&J&J&J&J&J&J&J&J&J&J&J&J&J&J&J&J&J&J&J&J&J&J&J&J&J&J&J&J&J&J&J&J&J&J&J&J&J&J&J&J&J&J&J&J&J&J&J&J&J&J&J&J&J&J&J&J&J&J&J&J&J&J&J&J&J&J&J&J&J&J&J&J&J&J&J&J&J&J&J&J&J&J&J&J&J&J&J&J&J&J&J&J&J&J&J&J&J&J&J&J&J&J&J&J&J&J&J&J&J&J&J&J&J&J&J&J&J&J&J&J&J&J&J&J&J&J&J&J&J&J&J&J&J&J&J&J&J&J&J&J&J&J&J&J&J&J&J&J&J&J&J&J&J&J&J&J&J&J&J&J&J&J&J&J&J&J&J&J&J&J&J&J&J&J&J&J&J&J&J&J&J&J&J&J&J&J&J&J&J&J&J&J&J&J&J&J&J&J&J&J&J&J&J&J&J&J&J&J&J&J&J&J&J&J&J&J&J&J&J&J&J&J&J&J&J&J&J&J&J&J&J&J&J&J&J&J&J&J&J&J&J&J&J&J&J&J&J&J&J&J&J&J&J&J&J&J&J&J&J&J&J&J&J&J&J&J&J&J&J&J&J&J&J&J&J&J&J&J&J&J&J&J&J&J&J&J&J&J&J&J&J&J&J&J&J&J&J&J&J&J&J&J&J&J&J&J&J&J&J&J&J&J&J&J&J&J&J&J&J&J&J&J&J&J&J&J&J&J&J&J&J&J&J&J&J&J&J&J&J&J&J&J&J&J&J&J&J&J&J&J&J&J&J&J&J&J&J&J&J&J&J&J&J&J&J&J&J&J&J&J&J&J&J&J&J&J&J&J&J&J&J&J&J&J&J&J&J&J&J&J&J&J&J&J&J&J&J&J&J&J&J&J&J&J&J&J&J&J&J&J&J&J&J&J&J&J&J&J&J&J&J&J&J&J&J&J&J&J&J&J&J&J&J&J&J&J&J&J&J&J&J&J&J&J&J&J&J&J&J&J&J&J&J&J&J&J&J&J&J&J&J&J&J&J&J&J&J&J&J&J&J&J&J&J&J&J&J&J&J&J&J&J&J&J&J&J&J&J&J&J&J&J&J&J&J&J&J&J&J&J&J&J&J&J&J&J&J&J&J&J&J&J&J&J&J&J&J&J&J&J&J&J&J&J&J&J&J&J&J&J&J&J&J&J&J&J&J&J&J&J&J&J&J&J&J&J&J&J&J&J&J&J&J&J&J&J&J&J&J&J&J&J&J&J&J&J&J&J&J&J&J&J&J&J&J&J&J&J&J&J&J&J&J&J&J&J&J&J&J&J&J&J&J&J&J&J&J&J&J&J&J&J&J&J&J&J&J&J&J&J&J&J&J&J&J&J&J&J&J&J&J&J&J&J&J&J&J&J&J&J&J&J&J&J&J&J&J&J&J&J&J&J&J&J&J&J&J&J&J&J&J&J&J&J&J&J&J&J&J&J&J&J&J&J&J&J&J&J&J&J&J&J&J&J&J&J&J&J&J&J&J&J&J&J&J&J&J&J&J&J&J&J&J&J&J&J&J&J&J&J&J&J&J&J&J&J&J&J&J&J&J&J&J&J&J&J&J&J&J&J&J&J&J&J&J&J&J&J&J&J&J&J&J&J&J&J&J&J&J&J&J&J&J&J&J&J&J&J&J&J&J&J&J&J&J&J&J&J&J&J&J&J&J&J&J&J&J&J&J&J&J&J&J&J&J&J&J&J&J&J&J&J&J&J&J&J&J&J&J&J&J&J&J&J&J&J&J&J&J&J&J&J&J&J&J&J&J&J&J&J&J&J&J&J&J&J&J&J&J&J&J&J&J&J&J&J&J&J&J&J&J&J&J&J&J&J&J&J&J&J&J&J&J&J&J&J&J&J&J&J&J&J&J&J&J&J&J&J&J&J&J&J&J&J&J&J&J&J&J&J&J&J&J&J&J&J&J&J&J&J&J&J&J&J&J&J&J&J&J&J&J&J&J&J&J&J&J&J&J&J&J&J&J&J&J&J&J&J&J&J&J&J&J&J&J&J&J&J&J&J&J&J&J&J&J&J&J&J&J&J&J&J&J&J&J&J&J&J&J&J&J&J&J&J&J&J&J&J&J&J&J&J&J&J&J&J&J&J&J&J&J&J&Jט²:ט²:ט²:ט²:ט²:ט²:ט²:ט²:ט²:ט²:ט²:ט²:ט²:ט²:ט²:ט²:ט²:ט²:ט²:ט²:ט²:ט²:ט²:ט²:ט²:ט²:ט²:ט²:ט²:ט²:ט²:ט²:ט²:ט²:ט²:ט²:ט²:ט²:ט²:ט²:ט²:ט²:ט²:ט²:ט²:ט²:ט²:ט²:ט²:ט²:ט²:ט²:ט²:ט²:ט²:ט²:ט²:ט²:ט²:ט²:ט²:ט²:ט²:ט²:ט²:ט²:ט²:ט²:ט²:ט²:ט²:ט²:ט²:ט²:ט²:ט²:ט²:ט²:ט²:ט²:ט²:ט²:ט²:ט²:ט²:ט²:ט²:ט²:ט²:ט²:ט²:ט²:ט²:ט²:ט²:ט²:ט²:ט²:ט²:ט²:ט²:ט²:ט²:ט²:ט²:ט²:ט²:ט²:ט²:ט²:ט²:ט²:ט²:ט²:ט²:ט²:ט²:ט²:ט²:ט²:ט²:ט²:ט²:ט²:ט²:ט²:ט²:ט²:ט²:ט²:ט²:ט²:ט²:ט²:ט²:ט²:ט²:ט²:ט²:ט²:ט²:ט²:ט²:ט²:ט²:ט²:ט²:ט²:ט²:ט²:ט²:ט²:ט²:ט²:ט²:ט²:ט²:ט²:ט²:ט²:ט²:ט²:ט²:ט²:ט²:ט²:ט²:ט²:ט²:ט²:ט²:ט²:ט²:ט²:ט²:ט²:ט²:ט²:ט²:ט²:ט²:ט²:ט²:ט²:ט²:ט²:ט²:ט²:ט²:ט²:ט²:ט²:ט²:ט²:ט²:ט²:ט²:ט²:ט²:ט²:ט²:ט²:ט²:ט²:ט²:ט²:ט²:ט²:ט²:ט²:ט²:ט²:ט²:ט²:ט²:ט²:ט²:ט²:ט²:ט²:ט²:ט²:ט²:ט²:ט²:ט²:ט²:ט²:ט²:ט²:ט²:ט²:ט²:ט²:ט²:ט²:ט²:ט²:ט²:ט²:ט²:ט²:ט²:ט²:ט²:ט²:ט²:ט²:ט²:ט²:ט²:ט²:ט²:ט²:ט²:ט²:ט²:ט²:ט²:ט²:ט²:ט²:ט²:ט²:ט²:ט²:ט²:ט²:ט²:ט²:ט²:ט²:ט²:ט²:ט²:ט²:ט²:ט²:ט²:ט²:ט²:ט²:ט²:ט²:ט²:ט²:ט²:ט²:ט²:ט²:ט²:ט²:ט²:ט²:ט²:ט²:ט²:ט²:ט²:ט²:ט²:ט²:ט²:ט²:ט²:ט²:ט²:ט²:ט²:ט²:ט²:ט²:ט²:ט²:ט²:ט²:ט²:ט²:ט²:ט²:ט²:ט²:ט²:ט²:ט²:ט²:ט²:ט²:ט²:ט²:ט²:ט²:ט²:ט²:ט²:ט²:ט²:ט²:ט²:ט²:ט²:ט²:ט²:ט²:ט²:ט²:ט²:ט²:ט²:ט²:ט²:ט²:ט²:ט²:ט²:ט²:ט²:ט²:ט²:ט²:ט²:ט²:ט²:ט²:ט²:ט²:ט²:ט²:ט²:ט²:ט²:ט²:ט²:ט²:ט²:ט²:ט²:ט²:ט²:ט²:ט²:ט²:ט²:ט²:ט²:ט²:ט²:ט²:ט²:ט²:ט²:ט²:ט²:ט²:ט²:ט²:ט²:ט²:ט²:ט²:ט²:ט²:ט²:ט²:ט²:ט²:ט²:ט²:ט²:ט²:ט²:ט²:ט²:ט²:ט²:ט²:ט²:ט²:ט²:ט²:ט²:ט²:ט²:ט²:ט²:ט²:ט²:ט²:ט²:ט²:ט²:ט²:ט²:ט²:ט²:ט²:ט²:ט²:ט²:ט²:ט²:ט²:ט²:ט²:ט²:ט²:ט²:ט²:ט²:ט²:ט²:ט²:ט²:ט²:ט²:ט²:ט²:ט²:ט²:ט²:ט²:ט²:ט²:ט²:ט²:ט²:ט²:ט²:ט²:ט²:ט²:ט²:ט²:ט²:ט²:ט²:ט²:ט²:ט²:ט²:ט²:ט²:ט²:ט²:ט²:ט²:ט²:ט²:ט²:ט²:ט²:ט²:ט²:ט²:ט²:ט²:ט²:ט²:ט²:ט²:ט²:ט²:ט²:ט²:ט²:ט²:ט²:ט²:ט²:ט²:ט²:ט²:ט²:ט²:ט²:ט²:ט²:ט²:ט²:ט²:ט²:ט²:ט²:ט²:ט²:ט²:ט²:ט²:ט²:ט²:ט²:ט²:ט²:ט²:ט²:ט²:ט²:ט²:ט²:ט²:ט²:ט²:ט²:ט²:ט²:ט²:ט²:ט²:ט²:ט²:ט²:ט²:ט²:ט²:ט²:ט²:ט²:ט²:ט²:ט²:ט²:ט²:ט²:ט²:ט²:ט²:ט²:ט²:ט²:ט²:ט²:ט²:ט²:ט²:ט²:ט²:ט²:ט²:ט²:ט²:ט²:ט²:ט²:ט²:ט²:ט²:ט²:ט²:ט²:ט²:ט²:ט²:ט²:ט²:ט²:ט²:ט²:ט²:ט²:ט²:ט²:ט²:ט²:ט²:ט²:ט²:ט²:ט²:ט²:ט²:ט²:ט²:ט²:ט²:ט²:ט²:ט²:ט²:ט²:ט²:ט²:ט²:ט²:ט²:ט²:ט²:ט²:ט²:ט²:ט²:ט²:ט²:ט²:ט²:ט²:ט²:ט²:ט²:ט²:ט²:ִ:,ִ:,ִ:,ִ:,ִ:,ִ:,ִ:,ִ:,ִ:,ִ:,ִ:,ִ:,ִ:,ִ:,ִ:,ִ:,ִ:,ִ:,ִ:,ִ:,ִ:,ִ:,ִ:,ִ:,ִ:,ִ:,ִ:,ִ:,ִ:,ִ:,ִ:,ִ:,ִ:,ִ:,ִ:,ִ:,ִ:,ִ:,ִ:,ִ:,ִ:,ִ:,ִ:,ִ:,ִ:,ִ:,ִ:,ִ:,ִ:,ִ:,ִ:,ִ:,ִ:,ִ:,ִ:,ִ:,ִ:,ִ:,ִ:,ִ:,ִ:,ִ:,ִ:,ִ:,ִ:,ִ:,ִ:,ִ:,ִ:,ִ:,ִ:,ִ:,ִ:,ִ:,ִ:,ִ:,ִ:,ִ:,ִ:,ִ:,ִ:,ִ:,ִ:,ִ:,ִ:,ִ:,ִ:,ִ:,ִ:,ִ:,ִ:,ִ:,ִ:,ִ:,ִ:,ִ:,ִ:,ִ:,ִ:,ִ:,ִ:,ִ:,ִ:,ִ:,ִ:,ִ:,ִ:,ִ:,ִ:,ִ:,ִ:,ִ:,ִ:,ִ:,ִ:,ִ:,ִ:,ִ:,ִ:,ִ:,ִ:,ִ:,ִ:,ִ:,ִ:,ִ:,ִ:,ִ:,ִ:,ִ:,ִ:,ִ:,ִ:,ִ:,ִ:,ִ:,ִ:,ִ:,ִ:,ִ:,ִ:,ִ:,ִ:,ִ:,ִ:,ִ:,ִ:,ִ:,ִ:,ִ:,ִ:,ִ:,ִ:,ִ:,ִ:,ִ:,ִ:,ִ:,ִ:,ִ:,ִ:,ִ:,ִ:,ִ:,ִ:,ִ:,ִ:,ִ:,ִ:,ִ:,ִ:,ִ:,ִ:,ִ:,ִ:,ִ:,ִ:,ִ:,ִ:,ִ:,ִ:,ִ:,ִ:,ִ:,ִ:,ִ:,ִ:,ִ:,ִ:,ִ:,ִ:,ִ:,ִ:,ִ:,ִ:,ִ:,ִ:,ִ:,ִ:,ִ:,ִ:,ִ:,ִ:,ִ:,ִ:,ִ:,ִ:,ִ:,ִ:,ִ:,ִ:,ִ:,ִ:,ִ:,ִ:,ִ:,ִ:,ִ:,ִ:,ִ:,ִ:,ִ:,ִ:,ִ:,ִ:,ִ:,ִ:,ִ:,ִ:,ִ:,ִ:,ִ:,ִ:,ִ:,ִ:,ִ:,ִ:,ִ:,ִ:,ִ:,ִ:,ִ:,ִ:,ִ:,ִ:,ִ:,ִ:,ִ:,ִ:,ִ:,ִ:,ִ:,ִ:,ִ:,ִ:,ִ:,ִ:,ִ:,ִ:,ִ:,ִ:,ִ:,ִ:,ִ:,ִ:,ִ:,ִ:,ִ:,ִ:,ִ:,ִ:,ִ:,ִ:,ִ:,ִ:,ִ:,ִ:,ִ:,ִ:,ִ:,ִ:,ִ:,ִ:,ִ:,ִ:,ִ:,ִ:,ִ:,ִ:,ִ:,ִ:,ִ:,ִ:,ִ:,ִ:,ִ:,ִ:,ִ:,ִ:,ִ:,ִ:,ִ:,ִ:,ִ:,ִ:,ִ:,ִ:,ִ:,ִ:,ִ:,ִ:,ִ:,ִ:,ִ:,ִ:,ִ:,ִ:,ִ:,ִ:,ִ:,ִ:,ִ:,ִ:,ִ:,ִ:,ִ:,ִ:,ִ:,ִ:,ִ:,ִ:,ִ:,ִ:,ִ:,ִ:,ִ:,ִ:,ִ:,ִ:,ִ:,ִ:,ִ:,ִ:,ִ:,ִ:,ִ:,ִ:,ִ:,ִ:,ִ:,ִ:,ִ:,ִ:,ִ:,ִ:,ִ:,ִ:,ִ:,ִ:,ִ:,ִ:,ִ:,ִ:,ִ:,ִ:,ִ:,ִ:,ִ:,ִ:,ִ:,ִ:,ִ:,ִ:,ִ:,ִ:,ִ:,ִ:,ִ:,ִ:,ִ:,ִ:,ִ:,ִ:,ִ:,ִ:,ִ:,ִ:,ִ:,ִ:,ִ:,ִ:,ִ:,ִ:,ִ:,ִ:,ִ:,ִ:,ִ:,ִ:,ִ:,ִ:,ִ:,ִ:,ִ:,ִ:,ִ:,ִ:,ִ:,ִ:,ִ:,ִ:,ִ:,ִ:,ִ:,ִ:,ִ:,ִ:,ִ:,ִ:,ִ:,ִ:,ִ:,ִ:,ִ:,ִ:,ִ:,ִ:,ִ:,ִ:,ִ:,ִ:,ִ:,ִ:,ִ:,ִ:,ִ:,ִ:,ִ:,ִ:,ִ:,ִ:,ִ:,ִ:,ִ:,ִ:,ִ:,ִ:,ִ:,ִ:,ִ:,ִ:,ִ:,ִ:,ִ:,ִ:,ִ:,ִ:,ִ:,ִ:,ִ:,ִ:,ִ:,ִ:,ִ:,ִ:,ִ:,ִ:,ִ:,ִ:,ִ:,ִ:,ִ:,ִ:,ִ:,ִ:,ִ:,ִ:,ִ:,ִ:,ִ:,ִ:,ִ:,ִ:,ִ:,ִ:,ִ:,ִ:,ִ:,ִ:,ִ:,ִ:,ִ:,ִ:,ִ:,ִ:,ִ:,ִ:,ִ:,ִ:,ִ:,ִ:,ִ:,ִ:,ִ:,ִ:,ִ:,ִ:,ִ:,ִ:,ִ:,ִ:,ִ:,ִ:,ִ:,ִ:,ִ:,ִ:,ִ:,ִ:,ִ:,ִ:,ִ:,ִ:,ִ:,ִ:,ִ:,ִ:,ִ:,ִ:,ִ:,ִ:,ִ:,ִ:,ִ:,ִ:,ִ:,ִ:,ִ:,ִ:,ִ:,ִ:,ִ:,ִ:,ִ:,ִ:,ִ:,ִ:,ִ:,ִ:,ִ:,ִ:,ִ:,ִ:,ִ:,ִ:,ִ:,ִ:,ִ:,ִ:,ִ:,ִ:,ִ:,ִ:,ִ:,ִ:,ִ:,ִ:,ִ:,ִ:,ִ:,ִ:,ִ:,ִ:,ִ:,ִ:,ִ:,ִ:,ִ:,ִ:,ִ:,ִ:,ִ:,ִ:,ִ:,ִ:,ִ:,ִ:,ִ:,ִ:,ִ:,ִ:,ִ:,ִ:,ִ:,ִ:,ִ:,ִ:,ִ:,ִ:,ִ:,ִ:,ִ:,ִ:,ִ:,ִ:,ִ:,ִ:,ִ:,ִ:,ִ:,ִ:,ִ:,ִ:,ִ:,ִ:,ִ:,ִ:,ִ:,ִ:,ִ:,ִ:,ִ:,ִ:,ִ:,ִ:,ִ:,ִ:,ִ:,ִ:,ִ:,ִ:,ִ:,ִ:,ִ:,ִ:,ִ:,ִ:,ִ:,ִ:,ִ:,ִ:,ִ:,ִ:,ִ:,ִ:,ִ:,ִ:,ִ:,ִ:,ִ:,ִ:,ִ:,ִ:,ִ:,ִ:,ִ:,ִ:,ִ:,ִ:,ִ:,ִ:,ִ:,ִ:,ִ:,ִ:,ִ:,ִ:,ִ:,ִ:,ִ:,ִ:,ִ:,ִ:,ִ:,ִ:,ִ:,ִ:,ִ:,ִ:,ִ:,ִ:,ִ:,ִ:,ִ:,ִ:,ִ:,ִ:,ִ:,ִ:,ִ:,ִ:,ִ:,ִ:,ִ:,ִ:,ִ:,ִ:,ִ:,ִ:,ִ:,ִ:,ִ:,ִ:,ִ:,ִ:,ִ:,ִ:,ִ:,ִ:,ִ:,ִ:,ִ:,ִ:,ִ:,ִ:,ִ:,ִ:,ִ:,ִ:,ִ:,ִ:,ִ:,ִ:,ִ:,ִ:,ִ:,ִ:,ִ:,ִ:,ִ:,ִ:,ִ:,ִ:,ִ:,ִ:,ִ:,ִ:,ִ:,ִ:,ִ:,ִ:,ִ:,ִ:,ִ:,ִ:,ִ:,ִ:,ִ:,ִ:,ִ:,ִ:,ִ:,ִ:,ִ:,ִ:,ִ:,ִ:,ִ:,ִ:,ִ:,ִ:,ִ:,ִ:,ִ:,ִ:,ִ:,ִ:,ִ:,ִ:,ִ:,ִ:,ִ:,ִ:,ִ:,ִ:,ִ:,ִ:,ִ:,ִ:,ִ:,ִ:,ִ:,ִ:,ִ:,ִ:,ִ:,ִ:,ִ:,ִ:,ִ:,ִ:,ִ:,ִ:,ִ:,ִ:,ִ:,ִ:,ִ:,ִ:,ִ:,ִ:,ִ:,ִ:,ִ:,ִ:,ִ:,ִ:,ִ:,ִ:,ִ:,ִ:,ִ:,ִ:,ִ:,ִ:,ִ:,ִ:,ִ:,ִ:,ִ:,ִ:,ִ:,ִ:,ִ:,ִ:,ִ:,ִ:,ִ:,ִ:,ִ:,ִ:,ִ:,ִ:,ִ:,ִ:,ִ:,ִ:,ִ:,ִ:,ִ:,ִ:,ִ:,ִ:,ִ:,ִ:,ִ:,ִ:,ִ:,ִ:,ִ:,ִ:,ִ:,ִ:,ִ:,ִ:,ִ:,ִ:,ִ:,ִ:,ִ:,ִ:,ִ:,ִ:,ִ:,ִ:,ִ:,ִ:,ִ:,ִ:,ִ:,ִ:,ִ:,ִ:,ִ:,ִ:,ִ:,ִ:,ִ:,ִ:,ִ:,ִ:,ִ:,ִ:,ִ:,ִ:,ִ:,ִ:,ִ:,ִ:,ִ:,ִ:,ִ:,ִ:,ִ:,ִ:,ִ:,ִ:,ִ:,ִ:,ִ:,ִ:,ִ:,ִ:,ִ:,ִ:,ִ:,ִ:,ִ:,ִ:,ִ:,ִ:,ִ:,ִ:,ִ:,ִ:,ִ:,ִ:,ִ:,ִ:,ִ:,ִ:,ִ:,ִ:,ִ:,ִ:,ִ:,ִ:,ִ:,ִ:,ִ:,ִ:,ִ:,ִ:,ִ:,ִ:,ִ:,ִ:,ִ:,ִ:,ִ:,ִ:,ִ:,ִ:,ִ:,ִ:,ִ:,ִ:,ִ:,ִ:,ִ:,ִ:,ִ:,ִ:,ִ:,ִ:,ִ:,ִ:,ִ:,ִ:,ִ:,ִ:,ִ:,ִ:,ִ:,ִ:,ִ:,ִ:,ִ:,ִ:,ִ:,ִ:,ִ:,ִ:,ִ:,ִ:,ִ:,ִ:,ִ:,ִ:,ִ:,ִ:,ִ:,ִ:,ִ:,ִ:,ִ:,ִ:,ִ:,ִ:,ִ:,ִ:,ִ:,ִ:,ִ:,ִ:,ִ:,ִ:,ִ:,ִ:,ִ:,ִ:,ִ:,ִ:,ִ:,ִ:,ִ:,ִ:,ִ:,ִ:,ִ:,ִ:,ִ:,ִ:,ִ:,ִ:,ִ:,ִ:,ִ:,ִ:,ִ:,ִ:,ִ:,ִ:,ִ:,ִ:,ִ:,ִ:,ִ:,ִ:,ִ:,ִ:,ִ:,ִ:,ִ:,ִ:,ִ:,ִ:,ִ:,ִ:,ִ:,ִ:,ִ:,ִ:,ִ:,ִ:,ִ:,ִ:,ִ:,ִ:,ִ:,ִ:,ִ:,ִ:,ִ:,ִ:,ִ:,ִ:,ִ:,ִ:,ִ:,ִ:,ִ:,ִ:,ִ:,ִ:,ִ:,ִ:,ִ:,ִ:,ִ:,ִ:,ִ:,ִ:,ִ:,ִ:,ִ:,ִ:,ִ:,ִ:,ִ:,ִ:,ִ:,ִ:,ִ:,ִ:,ִ:,ִ:,ִ:,ִ:,ִ:,ִ:,ִ:,ִ:,ִ:,ִ:,ִ:,ִ:,ִ:,ִ:,ִ:,ִ:,ִ:,ִ:,ִ:,ִ:,ִ:,ִ:,ִ:,ִ:,ִ:,ִ:,ִ:,ִ:,ִ:,ִ:,ִ:,ִ:,ִ:,ִ:,ִ:,ִ:,ִ:,ִ:,ִ:,ִ:,ִ:,ִ:,ִ:,ִ:,ִ:,ִ:,ִ:,ִ:,ִ:,ִ:,ִ:,ִ:,ִ:,ִ:,ִ:,ִ:,ִ:,ִ:,ִ:,ִ:,ִ:,ִ:,ִ:,ִ:,ִ:,ִ:,ִ:,ִ:,ִ:,ִ:,ִ:,ִ:,ִ:,ִ:,ִ:,ִ:,ִ:,ִ:,ִ:,ִ:,ִ:,ִ:,ִ:,ִ:,ִ:,ִ:,ִ:,ִ:,ִ:,ִ:,ִ:,ִ:,ִ:,ִ:,ִ:,ִ:,ִ:,ִ:,ִ:,ִ:,ִ:,ִ:,ִ:,ִ:,ִ:,ִ:,ִ:,ִ:,ִ:,ִ:,ִ:,ִ:,ִ:,ִ:,ִ:,ִ:,ִ:,ִ:,ִ:,ִ:,ִ:,ִ:,ִ:,ִ:,ִ:,ִ:,ִ:,ִ:,ִ:,ִ:,ִ:,ִ:,ִ:,ִ:,ִ:,ִ:,ִ:,ִ:,ִ:,ִ:,ִ:,ִ:,ִ:,ִ:,ִ:,ִ:,ִ:,ִ:,ִ:,ִ:,ִ:,ִ:,ִ:,ִ:,ִ:,ִ:,ִ:,ִ:,ִ:,ִ:,ִ:,ִ:,ִ:,ִ:,ִ:,ִ:,ִ:,ִ:,ִ:,ִ:,ִ:,ִ:,ִ:,ִ:,ִ:,ִ:,ִ:,ִ:,ִ:,ִ:,ִ:,ִ:,ִ:,ִ:,ִ:,ִ:,ִ:,ִ:,ִ:,ִ:,ִ:,ִ:,ִ:,ִ:,ִ:,ִ:,ִ:,ִ:,ִ:,ִ:,ִ:,ִ:,ִ:,ִ:,ִ:,ִ:,ִ:,ִ:,ִ:,ִ:,ִ:,ִ:,ִ:,ִ:,ִ:,ִ:,ִ:,ִ:,ִ:,ִ:,ִ:,ִ:,ִ:,ִ:,ִ:,ִ:,ִ:,ִ:,ִ:,ִ:,ִ:,ִ:,ִ:,ִ:,ִ:,ִ:,ִ:,ִ:,ִ:,ִ:,ִ:,ִ:,ִ:,ִ:,ִ:,ִ:,ִ:,ִ:,ִ:,ִ:,ִ:,ִ:,ִ:,ִ:,ִ:,ִ:,ִ:,ִ:,ִ:,ִ:,ִ:,ִ:,ִ:,ִ:,ִ:,ִ:,ִ:,ִ:,ִ:,ִ:,ִ:,ִ:,ִ:,ִ:,ִ:,ִ:,ִ:,ִ:,ִ:,ִ:,ִ:,ִ:,ִ:,ִ:,ִ:,ִ:,ִ:,ִ:,ִ:,ִ:,ִ:,ִ:,ִ:,ִ:,ִ:,ִ:,ִ:,ִ:,ִ:,ִ:,ִ:,ִ:,ִ:,ִ:,ִ:,ִ:,ִ:,ִ:,ִ:,ִ:,ִ:,ִ:,ִ:,ִ:,ִ:,ִ:,ִ:,ִ:,ִ:,ִ:,ִ:,ִ:,ִ:,רנÚרנÚרנÚכֳ¯Þ•ƒִ:,ִ:,ִ:,ִ:,ִ:,ִ:,ִ:,ִ:,ִ:,ִ:,ִ:,ִ:,ִ:,ִ:,ִ:,ִ:,ִ:,ִ:,ִ:,ִ:,ִ:,ִ:,ִ:,ִ:,ִ:,ִ:,ִ:,ִ:,ִ:,ִ:,ִ:,ִ:,ִ:,ִ:,ִ:,ִ:,ִ:,ִ:,ִ:,ִ:,ִ:,ִ:,ִ:,ִ:,ִ:,ִ:,ִ:,ִ:,ִ:,ִ:,ִ:,ִ:,ִ:,ִ:,ִ:,ִ:,ִ:,ִ:,ִ:,ִ:,ִ:,ִ:,ִ:,ִ:,ִ:,ִ:,ִ:,ִ:,ִ:,ִ:,ִ:,ִ:,ִ:,ִ:,ִ:,ִ:,ִ:,ִ:,ִ:,ִ:,ִ:,ִ:,ִ:,ִ:,ִ:,ִ:,ִ:,ִ:,ִ:,ִ:,ִ:,ִ:,ִ:,ִ:,ִ:,ִ:,ִ:,ִ:,ִ:,ִ:,ִ:,ִ:,ִ:,ִ:,ִ:,ִ:,ִ:,ִ:,ִ:,ִ:,ִ:,ִ:,ִ:,ִ:,ִ:,ִ:,ִ:,ִ:,ִ:,ִ:,ִ:,ִ:,ִ:,רנÚרנÚרנÚרנÚרנÚרנÚכֳ¯ִ:,ִ:,ִ:,ִ:,ִ:,ִ:,ִ:,ִ:,ִ:,ִ:,ִ:,ִ:,ִ:,ִ:,ִ:,ִ:,ִ:,ִ:,ִ:,ִ:,ִ:,ִ:,ִ:,ִ:,ִ:,ִ:,ִ:,ִ:,ִ:,ִ:,ִ:,ִ:,ִ:,ִ:,ִ:,ִ:,ִ:,ִ:,ִ:,ִ:,ִ:,ִ:,ִ:,ִ:,ִ:,ִ:,ִ:,ִ:,ִ:,ִ:,ִ:,ִ:,ִ:,ִ:,ִ:,ִ:,ִ:,ִ:,ִ:,ִ:,ִ:,ִ:,ִ:,ִ:,ִ:,ִ:,ִ:,ִ:,ִ:,ִ:,ִ:,ִ:,ִ:,ִ:,ִ:,ִ:,ִ:,ִ:,ִ:,ִ:,ִ:,ִ:,ִ:,ִ:,ִ:,ִ:,ִ:,ִ:,ִ:,ִ:,ִ:,ִ:,ִ:,ִ:,ִ:,ִ:,ִ:,ִ:,ִ:,ִ:,ִ:,ִ:,ִ:,ִ:,ִ:,ִ:,ִ:,ִ:,ִ:,ִ:,ִ:,ִ:,ִ:,ִ:,ִ:,ִ:,ִ:,ִ:,ִ:,ִ:,?+CרנÚרנÚרנÚרנÚרנÚרנÚרנÚכֳ¯ִ:,ִ:,ִ:,ִ:,ִ:,ִ:,ִ:,ִ:,ִ:,ִ:,ִ:,ִ:,ִ:,ִ:,ִ:,ִ:,ִ:,ִ:,ִ:,ִ:,ִ:,ִ:,ִ:,ִ:,ִ:,ִ:,ִ:,ִ:,ִ:,ִ:,ִ:,ִ:,ִ:,ִ:,ִ:,ִ:,ִ:,ִ:,ִ:,ִ:,ִ:,ִ:,ִ:,ִ:,ִ:,ִ:,ִ:,ִ:,ִ:,ִ:,ִ:,ִ:,ִ:,ִ:,ִ:,ִ:,ִ:,ִ:,ִ:,ִ:,ִ:,ִ:,ִ:,ִ:,ִ:,ִ:,ִ:,ִ:,ִ:,ִ:,ִ:,ִ:,ִ:,ִ:,ִ:,ִ:,ִ:,ִ:,ִ:,ִ:,ִ:,ִ:,ִ:,ִ:,ִ:,ִ:,ִ:,ִ:,ִ:,ִ:,ִ:,ִ:,ִ:,ִ:,ִ:,ִ:,ִ:,ִ:,ִ:,ִ:,ִ:,ִ:,ִ:,ִ:,ִ:,ִ:,ִ:,ִ:,ִ:,ִ:,ִ:,ִ:,ִ:,ִ:,ִ:,ִ:,ִ:,ִ:,˜54&JרנÚרנÚרנÚרנÚרנÚרנÚרנÚרנÚכֳ¯ִ:,ִ:,ִ:,ִ:,ִ:,ִ:,ִ:,ִ:,ִ:,ִ:,ִ:,ִ:,ִ:,ִ:,ִ:,ִ:,ִ:,ִ:,ִ:,ִ:,ִ:,ִ:,ִ:,ִ:,ִ:,ִ:,ִ:,ִ:,ִ:,ִ:,ִ:,ִ:,ִ:,ִ:,ִ:,ִ:,ִ:,ִ:,ִ:,ִ:,ִ:,ִ:,ִ:,ִ:,ִ:,ִ:,ִ:,ִ:,ִ:,ִ:,ִ:,ִ:,ִ:,ִ:,ִ:,ִ:,ִ:,ִ:,ִ:,ִ:,ִ:,ִ:,ִ:,ִ:,ִ:,ִ:,ִ:,ִ:,ִ:,ִ:,ִ:,ִ:,ִ:,ִ:,ִ:,ִ:,ִ:,ִ:,ִ:,ִ:,ִ:,ִ:,ִ:,ִ:,ִ:,ִ:,ִ:,ִ:,ִ:,ִ:,ִ:,ִ:,ִ:,ִ:,ִ:,ִ:,ִ:,ִ:,ִ:,ִ:,ִ:,ִ:,ִ:,ִ:,ִ:,ִ:,ִ:,ִ:,ִ:,ִ:,ִ:,ִ:,ִ:,ִ:,ִ:,ִ:,˜54&J&JרנÚרנÚרנÚרנÚרנÚרנÚרנÚרנÚרנÚִ:,ִ:,ִ:,ִ:,ִ:,ִ:,ִ:,ִ:,ִ:,ִ:,ִ:,ִ:,ִ:,ִ:,ִ:,ִ:,ִ:,ִ:,ִ:,ִ:,ִ:,ִ:,ִ:,ִ:,ִ:,ִ:,ִ:,ִ:,ִ:,ִ:,ִ:,ִ:,ִ:,ִ:,ִ:,ִ:,ִ:,ִ:,ִ:,ִ:,ִ:,ִ:,ִ:,ִ:,ִ:,ִ:,ִ:,ִ:,ִ:,ִ:,ִ:,ִ:,ִ:,ִ:,ִ:,ִ:,ִ:,ִ:,ִ:,ִ:,ִ:,ִ:,ִ:,ִ:,ִ:,ִ:,ִ:,ִ:,ִ:,ִ:,ִ:,ִ:,ִ:,ִ:,ִ:,ִ:,ִ:,ִ:,ִ:,ִ:,ִ:,ִ:,ִ:,ִ:,ִ:,ִ:,ִ:,ִ:,ִ:,ִ:,ִ:,ִ:,ִ:,ִ:,ִ:,ִ:,ִ:,ִ:,ִ:,ִ:,ִ:,ִ:,ִ:,ִ:,ִ:,ִ:,ִ:,ִ:,ִ:,ִ:,ִ:,ִ:,ִ:,ִ:,ִ:,ִ:,?+C&J&JרנÚרנÚרנÚרנÚרנÚרנÚרנÚרנÚכֳ¯ִ:,ִ:,ִ:,ִ:,ִ:,ִ:,ִ:,ִ:,ִ:,ִ:,ִ:,ִ:,ִ:,ִ:,ִ:,ִ:,ִ:,ִ:,ִ:,ִ:,ִ:,ִ:,ִ:,ִ:,ִ:,ִ:,ִ:,ִ:,ִ:,ִ:,ִ:,ִ:,ִ:,ִ:,ִ:,ִ:,ִ:,ִ:,ִ:,ִ:,ִ:,ִ:,ִ:,ִ:,ִ:,ִ:,ִ:,ִ:,ִ:,ִ:,ִ:,ִ:,ִ:,ִ:,ִ:,ִ:,ִ:,ִ:,ִ:,ִ:,ִ:,ִ:,ִ:,ִ:,ִ:,ִ:,ִ:,ִ:,ִ:,ִ:,ִ:,ִ:,ִ:,ִ:,ִ:,ִ:,ִ:,ִ:,ִ:,ִ:,ִ:,ִ:,ִ:,ִ:,ִ:,ִ:,ִ:,ִ:,ִ:,ִ:,ִ:,ִ:,ִ:,ִ:,ִ:,ִ:,ִ:,ִ:,ִ:,ִ:,ִ:,ִ:,ִ:,ִ:,ִ:,ִ:,ִ:,ִ:,ִ:,ִ:,ִ:,ִ:,ִ:,ִ:,ִ:,?+C&J&J&JרנÚרנÚרנÚרנÚרנÚרנÚרנÚרנÚׁhXִ:,ִ:,ִ:,ִ:,ִ:,ִ:,ִ:,ִ:,ִ:,ִ:,ִ:,ִ:,ִ:,ִ:,ִ:,ִ:,ִ:,ִ:,ִ:,ִ:,ִ:,ִ:,ִ:,ִ:,ִ:,ִ:,ִ:,ִ:,ִ:,ִ:,ִ:,ִ:,ִ:,ִ:,ִ:,ִ:,ִ:,ִ:,ִ:,ִ:,ִ:,ִ:,ִ:,ִ:,ִ:,ִ:,ִ:,ִ:,ִ:,ִ:,ִ:,ִ:,ִ:,ִ:,ִ:,ִ:,ִ:,ִ:,ִ:,ִ:,ִ:,ִ:,ִ:,ִ:,ִ:,ִ:,ִ:,ִ:,ִ:,ִ:,ִ:,ִ:,ִ:,ִ:,ִ:,ִ:,ִ:,ִ:,ִ:,ִ:,ִ:,ִ:,ִ:,ִ:,ִ:,ִ:,ִ:,ִ:,ִ:,ִ:,ִ:,ִ:,ִ:,ִ:,ִ:,ִ:,ִ:,ִ:,ִ:,ִ:,ִ:,ִ:,ִ:,ִ:,ִ:,ִ:,ִ:,ִ:,ִ:,ִ:,ִ:,ִ:,ִ:,ִ:,˜54&J&J&J¿¾¶רנÚרנÚרנÚרנÚרנÚרנÚכֳ¯ׁhXִ:,ִ:,ִ:,ִ:,ִ:,ִ:,ִ:,ִ:,ִ:,ִ:,ִ:,ִ:,ִ:,ִ:,ִ:,ִ:,ִ:,ִ:,ִ:,ִ:,ִ:,ִ:,ִ:,ִ:,ִ:,ִ:,ִ:,ִ:,ִ:,ִ:,ִ:,ִ:,ִ:,ִ:,ִ:,ִ:,ִ:,ִ:,ִ:,ִ:,ִ:,ִ:,ִ:,ִ:,ִ:,ִ:,ִ:,ִ:,ִ:,ִ:,ִ:,ִ:,ִ:,ִ:,ִ:,ִ:,ִ:,ִ:,ִ:,ִ:,ִ:,ִ:,ִ:,ִ:,ִ:,ִ:,ִ:,ִ:,ִ:,ִ:,ִ:,ִ:,ִ:,ִ:,ִ:,ִ:,ִ:,ִ:,ִ:,ִ:,ִ:,ִ:,ִ:,ִ:,ִ:,ִ:,ִ:,ִ:,ִ:,ִ:,ִ:,ִ:,ִ:,ִ:,ִ:,ִ:,ִ:,ִ:,ִ:,ִ:,ִ:,ִ:,ִ:,ִ:,ִ:,ִ:,ִ:,ִ:,ִ:,ִ:,ִ:,ִ:,ִ:,ִ:,˜54&J&J&JLYnרנÚרנÚרנÚרנÚכֳ¯Þ•ƒׁhXִ:,ִ:,ִ:,ִ:,ִ:,ִ:,ִ:,ִ:,ִ:,ִ:,ִ:,ִ:,ִ:,ִ:,ִ:,ִ:,ִ:,ִ:,ִ:,ִ:,ִ:,ִ:,ִ:,ִ:,ִ:,ִ:,ִ:,ִ:,ִ:,ִ:,ִ:,ִ:,ִ:,ִ:,ִ:,ִ:,ִ:,ִ:,ִ:,ִ:,ִ:,ִ:,ִ:,ִ:,ִ:,ִ:,ִ:,ִ:,ִ:,ִ:,ִ:,ִ:,ִ:,ִ:,ִ:,ִ:,ִ:,ִ:,ִ:,ִ:,ִ:,ִ:,ִ:,ִ:,ִ:,ִ:,ִ:,ִ:,ִ:,ִ:,ִ:,ִ:,ִ:,ִ:,ִ:,ִ:,ִ:,ִ:,ִ:,ִ:,ִ:,ִ:,ִ:,ִ:,ִ:,ִ:,ִ:,ִ:,ִ:,ִ:,ִ:,ִ:,ִ:,ִ:,ִ:,ִ:,ִ:,ִ:,ִ:,ִ:,ִ:,ִ:,ִ:,ִ:,ִ:,ִ:,ִ:,ִ:,ִ:,ִ:,ִ:,ִ:,ִ:,ִ:,ִ:,ִ:,&J&J&JLYnרנÚרנÚִ:,ִ:,ִ:,ִ:,ִ:,ִ:,ִ:,ִ:,ִ:,ִ:,ִ:,ִ:,ִ:,ִ:,ִ:,ִ:,ִ:,ִ:,ִ:,ִ:,ִ:,ִ:,ִ:,ִ:,ִ:,ִ:,ִ:,ִ:,ִ:,ִ:,ִ:,ִ:,ִ:,ִ:,ִ:,ִ:,ִ:,ִ:,ִ:,ִ:,ִ:,ִ:,ִ:,ִ:,ִ:,ִ:,ִ:,ִ:,ִ:,ִ:,ִ:,ִ:,ִ:,ִ:,ִ:,ִ:,ִ:,ִ:,ִ:,ִ:,ִ:,ִ:,ִ:,ִ:,ִ:,ִ:,ִ:,ִ:,ִ:,ִ:,ִ:,ִ:,ִ:,ִ:,ִ:,ִ:,ִ:,ִ:,ִ:,ִ:,ִ:,ִ:,ִ:,ִ:,ִ:,ִ:,ִ:,ִ:,ִ:,ִ:,ִ:,ִ:,ִ:,ִ:,ִ:,ִ:,ִ:,ִ:,ִ:,ִ:,ִ:,ִ:,ִ:,ִ:,ִ:,ִ:,ִ:,ִ:,ִ:,ִ:,ִ:,ִ:,ִ:,ִ:,ִ:,ִ:,ִ:,ִ:,ִ:,ִ:,ִ:,?+C&J&J&JרנÚרנÚרנÚִ:,ִ:,ִ:,ִ:,ִ:,ִ:,ִ:,ִ:,ִ:,ִ:,ִ:,ִ:,ִ:,ִ:,ִ:,ִ:,ִ:,ִ:,ִ:,ִ:,ִ:,ִ:,ִ:,ִ:,ִ:,ִ:,ִ:,ִ:,ִ:,ִ:,ִ:,ִ:,ִ:,ִ:,ִ:,ִ:,ִ:,ִ:,ִ:,ִ:,ִ:,ִ:,ִ:,ִ:,ִ:,ִ:,ִ:,ִ:,ִ:,ִ:,ִ:,ִ:,ִ:,ִ:,ִ:,ִ:,ִ:,ִ:,ִ:,ִ:,ִ:,ִ:,ִ:,ִ:,ִ:,ִ:,ִ:,ִ:,ִ:,ִ:,ִ:,ִ:,ִ:,ִ:,ִ:,ִ:,ִ:,ִ:,ִ:,ִ:,ִ:,ִ:,ִ:,ִ:,ִ:,ִ:,ִ:,ִ:,ִ:,ִ:,ִ:,ִ:,ִ:,ִ:,ִ:,ִ:,ִ:,ִ:,ִ:,ִ:,ִ:,ִ:,ִ:,ִ:,ִ:,ִ:,ִ:,ִ:,ִ:,ִ:,ִ:,ִ:,ִ:,ִ:,ִ:,ִ:,ִ:,ִ:,ִ:,ִ:,?+C&J&J&J¿¾¶רנÚרנÚרנÚִ:,ִ:,ִ:,ִ:,ִ:,ִ:,ִ:,ִ:,ִ:,ִ:,ִ:,ִ:,ִ:,ִ:,ִ:,ִ:,ִ:,ִ:,ִ:,ִ:,ִ:,ִ:,ִ:,ִ:,ִ:,ִ:,ִ:,ִ:,ִ:,ִ:,ִ:,ִ:,ִ:,ִ:,ִ:,ִ:,ִ:,ִ:,ִ:,ִ:,ִ:,ִ:,ִ:,ִ:,ִ:,ִ:,ִ:,ִ:,ִ:,ִ:,ִ:,ִ:,ִ:,ִ:,ִ:,ִ:,ִ:,ִ:,ִ:,ִ:,ִ:,ִ:,ִ:,ִ:,ִ:,ִ:,ִ:,ִ:,ִ:,ִ:,ִ:,ִ:,ִ:,ִ:,ִ:,ִ:,ִ:,ִ:,ִ:,ִ:,ִ:,ִ:,ִ:,ִ:,ִ:,ִ:,ִ:,ִ:,ִ:,ִ:,ִ:,ִ:,ִ:,ִ:,ִ:,ִ:,ִ:,ִ:,ִ:,ִ:,ִ:,ִ:,ִ:,ִ:,ִ:,ִ:,ִ:,ִ:,ִ:,ִ:,ִ:,ִ:,ִ:,ִ:,ִ:,ִ:,ִ:,ִ:,ִ:,?+C&J&J&J¿¾¶רנÚרנÚרנÚרנÚִ:,ִ:,ִ:,ִ:,ִ:,ִ:,ִ:,ִ:,ִ:,ִ:,ִ:,ִ:,ִ:,ִ:,ִ:,ִ:,ִ:,ִ:,ִ:,ִ:,ִ:,ִ:,ִ:,ִ:,ִ:,ִ:,ִ:,ִ:,ִ:,ִ:,ִ:,ִ:,ִ:,ִ:,ִ:,ִ:,ִ:,ִ:,ִ:,ִ:,ִ:,ִ:,ִ:,ִ:,ִ:,ִ:,ִ:,ִ:,ִ:,ִ:,ִ:,ִ:,ִ:,ִ:,ִ:,ִ:,ִ:,ִ:,ִ:,ִ:,ִ:,ִ:,ִ:,ִ:,ִ:,ִ:,ִ:,ִ:,ִ:,ִ:,ִ:,ִ:,ִ:,ִ:,ִ:,ִ:,ִ:,ִ:,ִ:,ִ:,ִ:,ִ:,ִ:,ִ:,ִ:,ִ:,ִ:,ִ:,ִ:,ִ:,ִ:,ִ:,ִ:,ִ:,ִ:,ִ:,ִ:,ִ:,ִ:,ִ:,ִ:,ִ:,ִ:,ִ:,ִ:,ִ:,ִ:,ִ:,ִ:,ִ:,ִ:,ִ:,ִ:,ִ:,ִ:,ִ:,ִ:,ִ:,˜54&J&J&JLYnרנÚרנÚרנÚרנÚרנÚִ:,ִ:,ִ:,ִ:,ִ:,ִ:,ִ:,ִ:,ִ:,ִ:,ִ:,ִ:,ִ:,ִ:,ִ:,ִ:,ִ:,ִ:,ִ:,ִ:,ִ:,ִ:,ִ:,ִ:,ִ:,ִ:,ִ:,ִ:,ִ:,ִ:,ִ:,ִ:,ִ:,ִ:,ִ:,ִ:,ִ:,ִ:,ִ:,ִ:,ִ:,ִ:,ִ:,ִ:,ִ:,ִ:,ִ:,ִ:,ִ:,ִ:,ִ:,ִ:,ִ:,ִ:,ִ:,ִ:,ִ:,ִ:,ִ:,ִ:,ִ:,ִ:,ִ:,ִ:,ִ:,ִ:,ִ:,ִ:,ִ:,ִ:,ִ:,ִ:,ִ:,ִ:,ִ:,ִ:,ִ:,ִ:,ִ:,ִ:,ִ:,ִ:,ִ:,ִ:,ִ:,ִ:,ִ:,ִ:,ִ:,ִ:,ִ:,ִ:,ִ:,ִ:,ִ:,ִ:,ִ:,ִ:,ִ:,ִ:,ִ:,ִ:,ִ:,ִ:,ִ:,ִ:,ִ:,ִ:,ִ:,ִ:,ִ:,ִ:,ִ:,ִ:,ִ:,ִ:,ִ:,˜54&J&J&JLYnרנÚרנÚרנÚרנÚרנÚרנÚִ:,ִ:,ִ:,ִ:,ִ:,ִ:,ִ:,ִ:,ִ:,ִ:,ִ:,ִ:,ִ:,ִ:,ִ:,ִ:,ִ:,ִ:,ִ:,ִ:,ִ:,ִ:,ִ:,ִ:,ִ:,ִ:,ִ:,ִ:,ִ:,ִ:,ִ:,ִ:,ִ:,ִ:,ִ:,ִ:,ִ:,ִ:,ִ:,ִ:,ִ:,ִ:,ִ:,ִ:,ִ:,ִ:,ִ:,ִ:,ִ:,ִ:,ִ:,ִ:,ִ:,ִ:,ִ:,ִ:,ִ:,ִ:,ִ:,ִ:,ִ:,ִ:,ִ:,ִ:,ִ:,ִ:,ִ:,ִ:,ִ:,ִ:,ִ:,ִ:,ִ:,ִ:,ִ:,ִ:,ִ:,ִ:,ִ:,ִ:,ִ:,ִ:,ִ:,ִ:,ִ:,ִ:,ִ:,ִ:,ִ:,ִ:,ִ:,ִ:,ִ:,ִ:,ִ:,ִ:,ִ:,ִ:,ִ:,ִ:,ִ:,ִ:,ִ:,ִ:,ִ:,ִ:,ִ:,ִ:,ִ:,ִ:,ִ:,ִ:,ִ:,ִ:,ִ:,ִ:,˜54&J&J&JLYnרנÚרנÚרנÚרנÚרנÚרנÚרנÚִ:,ִ:,ִ:,ִ:,ִ:,ִ:,ִ:,ִ:,ִ:,ִ:,ִ:,ִ:,ִ:,ִ:,ִ:,ִ:,ִ:,ִ:,ִ:,ִ:,ִ:,ִ:,ִ:,ִ:,ִ:,ִ:,ִ:,ִ:,ִ:,ִ:,ִ:,ִ:,ִ:,ִ:,ִ:,ִ:,ִ:,ִ:,ִ:,ִ:,ִ:,ִ:,ִ:,ִ:,ִ:,ִ:,ִ:,ִ:,ִ:,ִ:,ִ:,ִ:,ִ:,ִ:,ִ:,ִ:,ִ:,ִ:,ִ:,ִ:,ִ:,ִ:,ִ:,ִ:,ִ:,ִ:,ִ:,ִ:,ִ:,ִ:,ִ:,ִ:,ִ:,ִ:,ִ:,ִ:,ִ:,ִ:,ִ:,ִ:,ִ:,ִ:,ִ:,ִ:,ִ:,ִ:,ִ:,ִ:,ִ:,ִ:,ִ:,ִ:,ִ:,ִ:,ִ:,ִ:,ִ:,ִ:,ִ:,ִ:,ִ:,ִ:,ִ:,ִ:,ִ:,ִ:,ִ:,ִ:,ִ:,ִ:,ִ:,ִ:,ִ:,ִ:,ִ:,˜54&J&J&JLYnרנÚרנÚרנÚרנÚרנÚרנÚרנÚרנÚִ:,ִ:,ִ:,ִ:,ִ:,ִ:,ִ:,ִ:,ִ:,ִ:,ִ:,ִ:,ִ:,ִ:,ִ:,ִ:,ִ:,ִ:,ִ:,ִ:,ִ:,ִ:,ִ:,ִ:,ִ:,ִ:,ִ:,ִ:,ִ:,ִ:,ִ:,ִ:,ִ:,ִ:,ִ:,ִ:,ִ:,ִ:,ִ:,ִ:,ִ:,ִ:,ִ:,ִ:,ִ:,ִ:,ִ:,ִ:,ִ:,ִ:,ִ:,ִ:,ִ:,ִ:,ִ:,ִ:,ִ:,ִ:,ִ:,ִ:,ִ:,ִ:,ִ:,ִ:,ִ:,ִ:,ִ:,ִ:,ִ:,ִ:,ִ:,ִ:,ִ:,ִ:,ִ:,ִ:,ִ:,ִ:,ִ:,ִ:,ִ:,ִ:,ִ:,ִ:,ִ:,ִ:,ִ:,ִ:,ִ:,ִ:,ִ:,ִ:,ִ:,ִ:,ִ:,ִ:,ִ:,ִ:,ִ:,ִ:,ִ:,ִ:,ִ:,ִ:,ִ:,ִ:,ִ:,ִ:,ִ:,ִ:,ִ:,ִ:,ִ:,ִ:,˜54&J&J&J&JרנÚרנÚרנÚרנÚרנÚרנÚרנÚרנÚרנÚִ:,ִ:,ִ:,ִ:,ִ:,ִ:,ִ:,ִ:,ִ:,ִ:,ִ:,ִ:,ִ:,ִ:,ִ:,ִ:,ִ:,ִ:,ִ:,ִ:,ִ:,ִ:,ִ:,ִ:,ִ:,ִ:,ִ:,ִ:,ִ:,ִ:,ִ:,ִ:,ִ:,ִ:,ִ:,ִ:,ִ:,ִ:,ִ:,ִ:,ִ:,ִ:,ִ:,ִ:,ִ:,ִ:,ִ:,ִ:,ִ:,ִ:,ִ:,ִ:,ִ:,ִ:,ִ:,ִ:,ִ:,ִ:,ִ:,ִ:,ִ:,ִ:,ִ:,ִ:,ִ:,ִ:,ִ:,ִ:,ִ:,ִ:,ִ:,ִ:,ִ:,ִ:,ִ:,ִ:,ִ:,ִ:,ִ:,ִ:,ִ:,ִ:,ִ:,ִ:,ִ:,ִ:,ִ:,ִ:,ִ:,ִ:,ִ:,ִ:,ִ:,ִ:,ִ:,ִ:,ִ:,ִ:,ִ:,ִ:,ִ:,ִ:,ִ:,ִ:,ִ:,ִ:,ִ:,ִ:,ִ:,ִ:,ִ:,ִ:,ִ:,˜54&J&J&J&J¿¾¶רנÚרנÚרנÚרנÚרנÚרנÚרנÚרנÚ†÷³ִ:,ִ:,ִ:,ִ:,ִ:,ִ:,ִ:,ִ:,ִ:,ִ:,ִ:,ִ:,ִ:,ִ:,ִ:,ִ:,ִ:,ִ:,ִ:,ִ:,ִ:,ִ:,ִ:,ִ:,ִ:,ִ:,ִ:,ִ:,ִ:,ִ:,ִ:,ִ:,ִ:,ִ:,ִ:,ִ:,ִ:,ִ:,ִ:,ִ:,ִ:,ִ:,ִ:,ִ:,ִ:,ִ:,ִ:,ִ:,ִ:,ִ:,ִ:,ִ:,ִ:,ִ:,ִ:,ִ:,ִ:,ִ:,ִ:,ִ:,ִ:,ִ:,ִ:,ִ:,ִ:,ִ:,ִ:,ִ:,ִ:,ִ:,ִ:,ִ:,ִ:,ִ:,ִ:,ִ:,ִ:,ִ:,ִ:,ִ:,ִ:,ִ:,ִ:,ִ:,ִ:,ִ:,ִ:,ִ:,ִ:,ִ:,ִ:,ִ:,ִ:,ִ:,ִ:,ִ:,ִ:,ִ:,ִ:,ִ:,ִ:,ִ:,ִ:,ִ:,ִ:,ִ:,ִ:,ִ:,ִ:,ִ:,ִ:,ִ:,˜54&J&J&J&J¿¾¶רנÚרנÚרנÚרנÚרנÚרנÚרנÚרנÚרנÚ†÷³?+Cִ:,ִ:,ִ:,ִ:,ִ:,ִ:,ִ:,ִ:,ִ:,ִ:,ִ:,ִ:,ִ:,ִ:,ִ:,ִ:,ִ:,ִ:,ִ:,ִ:,ִ:,ִ:,ִ:,ִ:,ִ:,ִ:,ִ:,ִ:,ִ:,ִ:,ִ:,ִ:,ִ:,ִ:,ִ:,ִ:,ִ:,ִ:,ִ:,ִ:,ִ:,ִ:,ִ:,ִ:,ִ:,ִ:,ִ:,ִ:,ִ:,ִ:,ִ:,ִ:,ִ:,ִ:,ִ:,ִ:,ִ:,ִ:,ִ:,ִ:,ִ:,ִ:,ִ:,ִ:,ִ:,ִ:,ִ:,ִ:,ִ:,ִ:,ִ:,ִ:,ִ:,ִ:,ִ:,ִ:,ִ:,ִ:,ִ:,ִ:,ִ:,ִ:,ִ:,ִ:,ִ:,ִ:,ִ:,ִ:,ִ:,ִ:,ִ:,ִ:,ִ:,ִ:,ִ:,ִ:,ִ:,ִ:,ִ:,ִ:,ִ:,ִ:,ִ:,ִ:,ִ:,ִ:,ִ:,ִ:,ִ:,ִ:,˜54&J&J&J&J¿¾¶רנÚרנÚרנÚרנÚרנÚרנÚרנÚרנÚרנÚרנÚ„&J˜54ִ:,ִ:,ִ:,ִ:,ִ:,ִ:,ִ:,ִ:,ִ:,ִ:,ִ:,ִ:,ִ:,ִ:,ִ:,ִ:,ִ:,ִ:,ִ:,ִ:,ִ:,ִ:,ִ:,ִ:,ִ:,ִ:,ִ:,ִ:,ִ:,ִ:,ִ:,ִ:,ִ:,ִ:,ִ:,ִ:,ִ:,ִ:,ִ:,ִ:,ִ:,ִ:,ִ:,ִ:,ִ:,ִ:,ִ:,ִ:,ִ:,ִ:,ִ:,ִ:,ִ:,ִ:,ִ:,ִ:,ִ:,ִ:,ִ:,ִ:,ִ:,ִ:,ִ:,ִ:,ִ:,ִ:,ִ:,ִ:,ִ:,ִ:,ִ:,ִ:,ִ:,ִ:,ִ:,ִ:,ִ:,ִ:,ִ:,ִ:,ִ:,ִ:,ִ:,ִ:,ִ:,ִ:,ִ:,ִ:,ִ:,ִ:,ִ:,ִ:,ִ:,ִ:,ִ:,ִ:,ִ:,ִ:,ִ:,ִ:,ִ:,ִ:,ִ:,ִ:,ִ:,ִ:,ִ:,ִ:,˜54&J&J&J&J¿¾¶רנÚרנÚרנÚרנÚרנÚרנÚרנÚרנÚרנÚרנÚ¿ױַ„&J&Jִ:,ִ:,ִ:,ִ:,ִ:,ִ:,ִ:,ִ:,ִ:,ִ:,ִ:,ִ:,ִ:,ִ:,ִ:,ִ:,ִ:,ִ:,ִ:,ִ:,ִ:,ִ:,ִ:,ִ:,ִ:,ִ:,ִ:,ִ:,ִ:,ִ:,ִ:,ִ:,ִ:,ִ:,ִ:,ִ:,ִ:,ִ:,ִ:,ִ:,ִ:,ִ:,ִ:,ִ:,ִ:,ִ:,ִ:,ִ:,ִ:,ִ:,ִ:,ִ:,ִ:,ִ:,ִ:,ִ:,ִ:,ִ:,ִ:,ִ:,ִ:,ִ:,ִ:,ִ:,ִ:,ִ:,ִ:,ִ:,ִ:,ִ:,ִ:,ִ:,ִ:,ִ:,ִ:,ִ:,ִ:,ִ:,ִ:,ִ:,ִ:,ִ:,ִ:,ִ:,ִ:,ִ:,ִ:,ִ:,ִ:,ִ:,ִ:,ִ:,ִ:,ִ:,ִ:,ִ:,ִ:,ִ:,ִ:,ִ:,ִ:,ִ:,ִ:,ִ:,ִ:,ִ:,ִ:,˜54&J&J&J&J¿¾¶רנÚרנÚרנÚרנÚרנÚרנÚרנÚרנÚרנÚרנÚרנÚ†÷³„&J&J?+Cִ:,ִ:,ִ:,ִ:,ִ:,ִ:,ִ:,ִ:,ִ:,ִ:,ִ:,ִ:,ִ:,ִ:,ִ:,ִ:,ִ:,ִ:,ִ:,ִ:,ִ:,ִ:,ִ:,ִ:,ִ:,ִ:,ִ:,ִ:,ִ:,ִ:,ִ:,ִ:,ִ:,ִ:,ִ:,ִ:,ִ:,ִ:,ִ:,ִ:,ִ:,ִ:,ִ:,ִ:,ִ:,ִ:,ִ:,ִ:,ִ:,ִ:,ִ:,ִ:,ִ:,ִ:,ִ:,ִ:,ִ:,ִ:,ִ:,ִ:,ִ:,ִ:,ִ:,ִ:,ִ:,ִ:,ִ:,ִ:,ִ:,ִ:,ִ:,ִ:,ִ:,ִ:,ִ:,ִ:,ִ:,ִ:,ִ:,ִ:,ִ:,ִ:,ִ:,ִ:,ִ:,ִ:,ִ:,ִ:,ִ:,ִ:,ִ:,ִ:,ִ:,ִ:,ִ:,ִ:,ִ:,ִ:,ִ:,ִ:,ִ:,ִ:,ִ:,ִ:,ִ:,k0;&J&J&JLYnרנÚרנÚרנÚרנÚרנÚרנÚרנÚרנÚרנÚרנÚרנÚרנÚרנÚM „&J&J&J˜54ִ:,ִ:,ִ:,ִ:,ִ:,ִ:,ִ:,ִ:,ִ:,ִ:,ִ:,ִ:,ִ:,ִ:,ִ:,ִ:,ִ:,ִ:,ִ:,ִ:,ִ:,ִ:,ִ:,ִ:,ִ:,ִ:,ִ:,ִ:,ִ:,ִ:,ִ:,ִ:,ִ:,ִ:,ִ:,ִ:,ִ:,ִ:,ִ:,ִ:,ִ:,ִ:,ִ:,ִ:,ִ:,ִ:,ִ:,ִ:,ִ:,ִ:,ִ:,ִ:,ִ:,ִ:,ִ:,ִ:,ִ:,ִ:,ִ:,ִ:,ִ:,ִ:,ִ:,ִ:,ִ:,ִ:,ִ:,ִ:,ִ:,ִ:,ִ:,ִ:,ִ:,ִ:,ִ:,ִ:,ִ:,ִ:,ִ:,ִ:,ִ:,ִ:,ִ:,ִ:,ִ:,ִ:,ִ:,ִ:,ִ:,ִ:,ִ:,ִ:,ִ:,ִ:,ִ:,ִ:,ִ:,ִ:,ִ:,ִ:,ִ:,ִ:,ִ:,?+C&J&J&JLYnרנÚרנÚרנÚרנÚרנÚרנÚרנÚרנÚרנÚרנÚרנÚרנÚרנÚרנÚ„„&J&J&J&J˜54ִ:,ִ:,ִ:,ִ:,ִ:,ִ:,ִ:,ִ:,ִ:,ִ:,ִ:,ִ:,ִ:,ִ:,ִ:,ִ:,ִ:,ִ:,ִ:,ִ:,ִ:,ִ:,ִ:,ִ:,ִ:,ִ:,ִ:,ִ:,ִ:,ִ:,ִ:,ִ:,ִ:,ִ:,ִ:,ִ:,ִ:,ִ:,ִ:,ִ:,ִ:,ִ:,ִ:,ִ:,ִ:,ִ:,ִ:,ִ:,ִ:,ִ:,ִ:,ִ:,ִ:,ִ:,ִ:,ִ:,ִ:,ִ:,ִ:,ִ:,ִ:,ִ:,ִ:,ִ:,ִ:,ִ:,ִ:,ִ:,ִ:,ִ:,ִ:,ִ:,ִ:,ִ:,ִ:,ִ:,ִ:,ִ:,ִ:,ִ:,ִ:,ִ:,ִ:,ִ:,ִ:,ִ:,ִ:,ִ:,ִ:,ִ:,ִ:,ִ:,ִ:,ִ:,ִ:,ִ:,ִ:,ִ:,ִ:,ִ:,ִ:,?+C&J&J&JLYnרנÚרנÚרנÚרנÚרנÚרנÚרנÚרנÚרנÚרנÚרנÚרנÚרנÚרנÚ†÷³„„HIF&J&J&J?+Cִ:,ִ:,ִ:,ִ:,ִ:,ִ:,ִ:,ִ:,ִ:,ִ:,ִ:,ִ:,ִ:,ִ:,ִ:,ִ:,ִ:,ִ:,ִ:,ִ:,ִ:,ִ:,ִ:,ִ:,ִ:,ִ:,ִ:,ִ:,ִ:,ִ:,ִ:,ִ:,ִ:,ִ:,ִ:,ִ:,ִ:,ִ:,ִ:,ִ:,ִ:,ִ:,ִ:,ִ:,ִ:,ִ:,ִ:,ִ:,ִ:,ִ:,ִ:,ִ:,ִ:,ִ:,ִ:,ִ:,ִ:,ִ:,ִ:,ִ:,ִ:,ִ:,ִ:,ִ:,ִ:,ִ:,ִ:,ִ:,ִ:,ִ:,ִ:,ִ:,ִ:,ִ:,ִ:,ִ:,ִ:,ִ:,ִ:,ִ:,ִ:,ִ:,ִ:,ִ:,ִ:,ִ:,ִ:,ִ:,ִ:,ִ:,ִ:,ִ:,ִ:,ִ:,ִ:,ִ:,ִ:,ִ:,ִ:,˜54?+C&J&J&JLYnרנÚרנÚרנÚרנÚרנÚרנÚרנÚרנÚרנÚרנÚרנÚרנÚרנÚרנÚרנÚM „„³>&J&J&J&J?+Cִ:,ִ:,ִ:,ִ:,ִ:,ִ:,ִ:,ִ:,ִ:,ִ:,ִ:,ִ:,ִ:,ִ:,ִ:,ִ:,ִ:,ִ:,ִ:,ִ:,ִ:,ִ:,ִ:,ִ:,ִ:,ִ:,ִ:,ִ:,ִ:,ִ:,ִ:,ִ:,ִ:,ִ:,ִ:,ִ:,ִ:,ִ:,ִ:,ִ:,ִ:,ִ:,ִ:,ִ:,ִ:,ִ:,ִ:,ִ:,ִ:,ִ:,ִ:,ִ:,ִ:,ִ:,ִ:,ִ:,ִ:,ִ:,ִ:,ִ:,ִ:,ִ:,ִ:,ִ:,ִ:,ִ:,ִ:,ִ:,ִ:,ִ:,ִ:,ִ:,ִ:,ִ:,ִ:,ִ:,ִ:,ִ:,ִ:,ִ:,ִ:,ִ:,ִ:,ִ:,ִ:,ִ:,ִ:,ִ:,ִ:,ִ:,ִ:,ִ:,ִ:,ִ:,ִ:,ִ:,ִ:,˜54&J&J&J&J¿¾¶רנÚרנÚרנÚרנÚרנÚרנÚרנÚרנÚרנÚרנÚרנÚרנÚרנÚרנÚרנÚרנÚ„„„ט²:³>&J&J&J&J˜54ִ:,ִ:,ִ:,ִ:,ִ:,ִ:,ִ:,ִ:,ִ:,ִ:,ִ:,ִ:,ִ:,ִ:,ִ:,ִ:,ִ:,ִ:,ִ:,ִ:,ִ:,ִ:,ִ:,ִ:,ִ:,ִ:,ִ:,ִ:,ִ:,ִ:,ִ:,ִ:,ִ:,ִ:,ִ:,ִ:,ִ:,ִ:,ִ:,ִ:,ִ:,ִ:,ִ:,ִ:,ִ:,ִ:,ִ:,ִ:,ִ:,ִ:,ִ:,ִ:,ִ:,ִ:,ִ:,ִ:,ִ:,ִ:,ִ:,ִ:,ִ:,ִ:,ִ:,ִ:,ִ:,ִ:,ִ:,ִ:,ִ:,ִ:,ִ:,ִ:,ִ:,ִ:,ִ:,ִ:,ִ:,ִ:,ִ:,ִ:,ִ:,ִ:,ִ:,ִ:,ִ:,ִ:,ִ:,ִ:,ִ:,ִ:,ִ:,ִ:,ִ:,ִ:,ִ:,k0;&J&J&J&J¿¾¶רנÚרנÚרנÚרנÚרנÚרנÚרנÚרנÚרנÚרנÚרנÚרנÚרנÚרנÚרנÚרנÚ¿ױַ„„„ט²:ט²:HIF&J&J&J&J˜54ִ:,ִ:,ִ:,ִ:,ִ:,ִ:,ִ:,ִ:,ִ:,ִ:,ִ:,ִ:,ִ:,ִ:,ִ:,ִ:,ִ:,ִ:,ִ:,ִ:,ִ:,ִ:,ִ:,ִ:,ִ:,ִ:,ִ:,ִ:,ִ:,ִ:,ִ:,ִ:,ִ:,ִ:,ִ:,ִ:,ִ:,ִ:,ִ:,ִ:,ִ:,ִ:,ִ:,ִ:,ִ:,ִ:,ִ:,ִ:,ִ:,ִ:,ִ:,ִ:,ִ:,ִ:,ִ:,ִ:,ִ:,ִ:,ִ:,ִ:,ִ:,ִ:,ִ:,ִ:,ִ:,ִ:,ִ:,ִ:,ִ:,ִ:,ִ:,ִ:,ִ:,ִ:,ִ:,ִ:,ִ:,ִ:,ִ:,ִ:,ִ:,ִ:,ִ:,ִ:,ִ:,ִ:,ִ:,ִ:,ִ:,ִ:,ִ:,ִ:,ִ:,?+C&J&J&JLYn¿¾¶רנÚרנÚרנÚרנÚרנÚרנÚרנÚרנÚרנÚרנÚרנÚרנÚרנÚרנÚרנÚרנÚרנÚ†÷³„„„ט²:ט²:ט²:HIF&J&J&J&Jִ:,ִ:,ִ:,ִ:,ִ:,ִ:,ִ:,ִ:,ִ:,ִ:,ִ:,ִ:,ִ:,ִ:,ִ:,ִ:,ִ:,ִ:,ִ:,ִ:,ִ:,ִ:,ִ:,ִ:,ִ:,ִ:,ִ:,ִ:,ִ:,ִ:,ִ:,ִ:,ִ:,ִ:,ִ:,ִ:,ִ:,ִ:,ִ:,ִ:,ִ:,ִ:,ִ:,ִ:,ִ:,ִ:,ִ:,ִ:,ִ:,ִ:,ִ:,ִ:,ִ:,ִ:,ִ:,ִ:,ִ:,ִ:,ִ:,ִ:,ִ:,ִ:,ִ:,ִ:,ִ:,ִ:,ִ:,ִ:,ִ:,ִ:,ִ:,ִ:,ִ:,ִ:,ִ:,ִ:,ִ:,ִ:,ִ:,ִ:,ִ:,ִ:,ִ:,ִ:,ִ:,ִ:,ִ:,ִ:,ִ:,ִ:,ִ:,˜54&J&J&J&JLYnרנÚרנÚרנÚרנÚרנÚרנÚרנÚרנÚרנÚרנÚרנÚרנÚרנÚרנÚרנÚרנÚרנÚרנÚרנÚ„„„„ט²:ט²:ט²:³>&J&J&J&J?+Cִ:,ִ:,ִ:,ִ:,ִ:,ִ:,ִ:,ִ:,ִ:,ִ:,ִ:,ִ:,ִ:,ִ:,ִ:,ִ:,ִ:,ִ:,ִ:,ִ:,ִ:,ִ:,ִ:,ִ:,ִ:,ִ:,ִ:,ִ:,ִ:,ִ:,ִ:,ִ:,ִ:,ִ:,ִ:,ִ:,ִ:,ִ:,ִ:,ִ:,ִ:,ִ:,ִ:,ִ:,ִ:,ִ:,ִ:,ִ:,ִ:,ִ:,ִ:,ִ:,ִ:,ִ:,ִ:,ִ:,ִ:,ִ:,ִ:,ִ:,ִ:,ִ:,ִ:,ִ:,ִ:,ִ:,ִ:,ִ:,ִ:,ִ:,ִ:,ִ:,ִ:,ִ:,ִ:,ִ:,ִ:,ִ:,ִ:,ִ:,ִ:,ִ:,ִ:,ִ:,ִ:,ִ:,ִ:,ִ:,ִ:,k0;&J&J&J&J¿¾¶רנÚרנÚרנÚרנÚרנÚרנÚרנÚרנÚרנÚרנÚרנÚרנÚרנÚרנÚרנÚרנÚרנÚרנÚרנÚ†÷³„„„„ט²:ט²:ט²:ט²:³>&J&J&J&J?+Cִ:,ִ:,ִ:,ִ:,ִ:,ִ:,ִ:,ִ:,ִ:,ִ:,ִ:,ִ:,ִ:,ִ:,ִ:,ִ:,ִ:,ִ:,ִ:,ִ:,ִ:,ִ:,ִ:,ִ:,ִ:,ִ:,ִ:,ִ:,ִ:,ִ:,ִ:,ִ:,ִ:,ִ:,ִ:,ִ:,ִ:,ִ:,ִ:,ִ:,ִ:,ִ:,ִ:,ִ:,ִ:,ִ:,ִ:,ִ:,ִ:,ִ:,ִ:,ִ:,ִ:,ִ:,ִ:,ִ:,ִ:,ִ:,ִ:,ִ:,ִ:,ִ:,ִ:,ִ:,ִ:,ִ:,ִ:,ִ:,ִ:,ִ:,ִ:,ִ:,ִ:,ִ:,ִ:,ִ:,ִ:,ִ:,ִ:,ִ:,ִ:,ִ:,ִ:,ִ:,ִ:,ִ:,˜54?+C&J&J&JLYn¿¾¶רנÚרנÚרנÚרנÚרנÚרנÚרנÚרנÚרנÚרנÚרנÚרנÚרנÚרנÚרנÚרנÚרנÚרנÚרנÚרנÚM „„„„ט²:ט²:ט²:ט²:ט²:³>&J&J&J&J?+Cִ:,ִ:,ִ:,ִ:,ִ:,ִ:,ִ:,ִ:,ִ:,ִ:,ִ:,ִ:,ִ:,ִ:,ִ:,ִ:,ִ:,ִ:,ִ:,ִ:,ִ:,ִ:,ִ:,ִ:,ִ:,ִ:,ִ:,ִ:,ִ:,ִ:,ִ:,ִ:,ִ:,ִ:,ִ:,ִ:,ִ:,ִ:,ִ:,ִ:,ִ:,ִ:,ִ:,ִ:,ִ:,ִ:,ִ:,ִ:,ִ:,ִ:,ִ:,ִ:,ִ:,ִ:,ִ:,ִ:,ִ:,ִ:,ִ:,ִ:,ִ:,ִ:,ִ:,ִ:,ִ:,ִ:,ִ:,ִ:,ִ:,ִ:,ִ:,ִ:,ִ:,ִ:,ִ:,ִ:,ִ:,ִ:,ִ:,ִ:,ִ:,ִ:,ִ:,ִ:,k0;&J&J&J&JLYnרנÚרנÚרנÚרנÚרנÚרנÚרנÚרנÚרנÚרנÚרנÚרנÚרנÚרנÚרנÚרנÚרנÚרנÚרנÚרנÚרנÚרנÚ„„„„„ט²:ט²:ט²:ט²:ט²:ט²:HIF&J&J&J&J?+Cִ:,ִ:,ִ:,ִ:,ִ:,ִ:,ִ:,ִ:,ִ:,ִ:,ִ:,ִ:,ִ:,ִ:,ִ:,ִ:,ִ:,ִ:,ִ:,ִ:,ִ:,ִ:,ִ:,ִ:,ִ:,ִ:,ִ:,ִ:,ִ:,ִ:,ִ:,ִ:,ִ:,ִ:,ִ:,ִ:,ִ:,ִ:,ִ:,ִ:,ִ:,ִ:,ִ:,ִ:,ִ:,ִ:,ִ:,ִ:,ִ:,ִ:,ִ:,ִ:,ִ:,ִ:,ִ:,ִ:,ִ:,ִ:,ִ:,ִ:,ִ:,ִ:,ִ:,ִ:,ִ:,ִ:,ִ:,ִ:,ִ:,ִ:,ִ:,ִ:,ִ:,ִ:,ִ:,ִ:,ִ:,ִ:,ִ:,ִ:,ִ:,˜54?+C&J&J&J&J¿¾¶רנÚרנÚרנÚרנÚרנÚרנÚרנÚרנÚרנÚרנÚרנÚרנÚרנÚרנÚרנÚרנÚרנÚרנÚרנÚרנÚרנÚרנÚ†÷³„„„„„ט²:ט²:ט²:ט²:ט²:ט²:ט²:HIF&J&J&J&J?+Cִ:,ִ:,ִ:,ִ:,ִ:,ִ:,ִ:,ִ:,ִ:,ִ:,ִ:,ִ:,ִ:,ִ:,ִ:,ִ:,ִ:,ִ:,ִ:,ִ:,ִ:,ִ:,ִ:,ִ:,ִ:,ִ:,ִ:,ִ:,ִ:,ִ:,ִ:,ִ:,ִ:,ִ:,ִ:,ִ:,ִ:,ִ:,ִ:,ִ:,ִ:,ִ:,ִ:,ִ:,ִ:,ִ:,ִ:,ִ:,ִ:,ִ:,ִ:,ִ:,ִ:,ִ:,ִ:,ִ:,ִ:,ִ:,ִ:,ִ:,ִ:,ִ:,ִ:,ִ:,ִ:,ִ:,ִ:,ִ:,ִ:,ִ:,ִ:,ִ:,ִ:,ִ:,ִ:,ִ:,ִ:,ִ:,ִ:,k0;&J&J&J&JLYnרנÚרנÚרנÚרנÚרנÚרנÚרנÚרנÚרנÚרנÚרנÚרנÚרנÚרנÚרנÚרנÚרנÚרנÚרנÚרנÚרנÚרנÚרנÚרנÚ„„„„„„ט²:ט²:ט²:ט²:ט²:ט²:ט²:ט²:HIF&J&J&J&J?+Cִ:,ִ:,ִ:,ִ:,ִ:,ִ:,ִ:,ִ:,ִ:,ִ:,ִ:,ִ:,ִ:,ִ:,ִ:,ִ:,ִ:,ִ:,ִ:,ִ:,ִ:,ִ:,ִ:,ִ:,ִ:,ִ:,ִ:,ִ:,ִ:,ִ:,ִ:,ִ:,ִ:,ִ:,ִ:,ִ:,ִ:,ִ:,ִ:,ִ:,ִ:,ִ:,ִ:,ִ:,ִ:,ִ:,ִ:,ִ:,ִ:,ִ:,ִ:,ִ:,ִ:,ִ:,ִ:,ִ:,ִ:,ִ:,ִ:,ִ:,ִ:,ִ:,ִ:,ִ:,ִ:,ִ:,ִ:,ִ:,ִ:,ִ:,ִ:,ִ:,ִ:,ִ:,ִ:,ִ:,˜54?+C&J&J&J&J¿¾¶רנÚרנÚרנÚרנÚרנÚרנÚרנÚרנÚרנÚרנÚרנÚרנÚרנÚרנÚרנÚרנÚרנÚרנÚרנÚרנÚרנÚרנÚרנÚרנÚ¿ױַ„„„„„„ט²:ט²:ט²:ט²:ט²:ט²:ט²:ט²:ט²:HIF&J&J&J&J?+Cִ:,ִ:,ִ:,ִ:,ִ:,ִ:,ִ:,ִ:,ִ:,ִ:,ִ:,ִ:,ִ:,ִ:,ִ:,ִ:,ִ:,ִ:,ִ:,ִ:,ִ:,ִ:,ִ:,ִ:,ִ:,ִ:,ִ:,ִ:,ִ:,ִ:,ִ:,ִ:,ִ:,ִ:,ִ:,ִ:,ִ:,ִ:,ִ:,ִ:,ִ:,ִ:,ִ:,ִ:,ִ:,ִ:,ִ:,ִ:,ִ:,ִ:,ִ:,ִ:,ִ:,ִ:,ִ:,ִ:,ִ:,ִ:,ִ:,ִ:,ִ:,ִ:,ִ:,ִ:,ִ:,ִ:,ִ:,ִ:,ִ:,ִ:,ִ:,ִ:,ִ:,ִ:,?+C&J&J&J&JLYnרנÚרנÚרנÚרנÚרנÚרנÚרנÚרנÚרנÚרנÚרנÚרנÚרנÚרנÚרנÚרנÚרנÚרנÚרנÚרנÚרנÚרנÚרנÚרנÚרנÚרנÚM „„„„„„ט²:ט²:ט²:ט²:ט²:ט²:ט²:ט²:ט²:ט²:HIF&J&J&J&J?+Cִ:,ִ:,ִ:,ִ:,ִ:,ִ:,ִ:,ִ:,ִ:,ִ:,ִ:,ִ:,ִ:,ִ:,ִ:,ִ:,ִ:,ִ:,ִ:,ִ:,ִ:,ִ:,ִ:,ִ:,ִ:,ִ:,ִ:,ִ:,ִ:,ִ:,ִ:,ִ:,ִ:,ִ:,ִ:,ִ:,ִ:,ִ:,ִ:,ִ:,ִ:,ִ:,ִ:,ִ:,ִ:,ִ:,ִ:,ִ:,ִ:,ִ:,ִ:,ִ:,ִ:,ִ:,ִ:,ִ:,ִ:,ִ:,ִ:,ִ:,ִ:,ִ:,ִ:,ִ:,ִ:,ִ:,ִ:,ִ:,ִ:,ִ:,ִ:,k0;&J&J&J&JLYn¿¾¶רנÚרנÚרנÚרנÚרנÚרנÚרנÚרנÚרנÚרנÚרנÚרנÚרנÚרנÚרנÚרנÚרנÚרנÚרנÚרנÚרנÚרנÚרנÚרנÚרנÚרנÚרנÚ„„„„„„„ט²:ט²:ט²:ט²:ט²:ט²:ט²:ט²:ט²:ט²:ט²:HIF&J&J&J&J?+Cִ:,ִ:,ִ:,ִ:,ִ:,ִ:,ִ:,ִ:,ִ:,ִ:,ִ:,ִ:,ִ:,ִ:,ִ:,ִ:,ִ:,ִ:,ִ:,ִ:,ִ:,ִ:,ִ:,ִ:,ִ:,ִ:,ִ:,ִ:,ִ:,ִ:,ִ:,ִ:,ִ:,ִ:,ִ:,ִ:,ִ:,ִ:,ִ:,ִ:,ִ:,ִ:,ִ:,ִ:,ִ:,ִ:,ִ:,ִ:,ִ:,ִ:,ִ:,ִ:,ִ:,ִ:,ִ:,ִ:,ִ:,ִ:,ִ:,ִ:,ִ:,ִ:,ִ:,ִ:,ִ:,ִ:,ִ:,ִ:,˜54?+C&J&J&J&J…‹’רנÚרנÚרנÚרנÚרנÚרנÚרנÚרנÚרנÚרנÚרנÚרנÚרנÚרנÚרנÚרנÚרנÚרנÚרנÚרנÚרנÚרנÚרנÚרנÚרנÚרנÚרנÚרנÚ†÷³„„„„„„„ט²:ט²:ט²:ט²:ט²:ט²:ט²:ט²:ט²:ט²:ט²:ט²:HIF&J&J&J&J?+Cִ:,ִ:,ִ:,ִ:,ִ:,ִ:,ִ:,ִ:,ִ:,ִ:,ִ:,ִ:,ִ:,ִ:,ִ:,ִ:,ִ:,ִ:,ִ:,ִ:,ִ:,ִ:,ִ:,ִ:,ִ:,ִ:,ִ:,ִ:,ִ:,ִ:,ִ:,ִ:,ִ:,ִ:,ִ:,ִ:,ִ:,ִ:,ִ:,ִ:,ִ:,ִ:,ִ:,ִ:,ִ:,ִ:,ִ:,ִ:,ִ:,ִ:,ִ:,ִ:,ִ:,ִ:,ִ:,ִ:,ִ:,ִ:,ִ:,ִ:,ִ:,ִ:,ִ:,ִ:,ִ:,˜54?+C&J&J&J&JLYnרנÚרנÚרנÚרנÚרנÚרנÚרנÚרנÚרנÚרנÚרנÚרנÚרנÚרנÚרנÚרנÚרנÚרנÚרנÚרנÚרנÚרנÚרנÚרנÚרנÚרנÚרנÚרנÚרנÚרנÚ„„„„„„„„ט²:ט²:ט²:ט²:ט²:ט²:ט²:ט²:ט²:ט²:ט²:ט²:ט²:HIF&J&J&J&J?+Cִ:,ִ:,ִ:,ִ:,ִ:,ִ:,ִ:,ִ:,ִ:,ִ:,ִ:,ִ:,ִ:,ִ:,ִ:,ִ:,ִ:,ִ:,ִ:,ִ:,ִ:,ִ:,ִ:,ִ:,ִ:,ִ:,ִ:,ִ:,ִ:,ִ:,ִ:,ִ:,ִ:,ִ:,ִ:,ִ:,ִ:,ִ:,ִ:,ִ:,ִ:,ִ:,ִ:,ִ:,ִ:,ִ:,ִ:,ִ:,ִ:,ִ:,ִ:,ִ:,ִ:,ִ:,ִ:,ִ:,ִ:,ִ:,ִ:,ִ:,ִ:,ִ:,ִ:,?+C&J&J&J&JLYn¿¾¶רנÚרנÚרנÚרנÚרנÚרנÚרנÚרנÚרנÚרנÚרנÚרנÚרנÚרנÚרנÚרנÚרנÚרנÚרנÚרנÚרנÚרנÚרנÚרנÚרנÚרנÚרנÚרנÚרנÚרנÚ†÷³„„„„„„„„ט²:ט²:ט²:ט²:ט²:ט²:ט²:ט²:ט²:ט²:ט²:ט²:ט²:ט²:HIF&J&J&J&J&J˜54ִ:,ִ:,ִ:,ִ:,ִ:,ִ:,ִ:,ִ:,ִ:,ִ:,ִ:,ִ:,ִ:,ִ:,ִ:,ִ:,ִ:,ִ:,ִ:,ִ:,ִ:,ִ:,ִ:,ִ:,ִ:,ִ:,ִ:,ִ:,ִ:,ִ:,ִ:,ִ:,ִ:,ִ:,ִ:,ִ:,ִ:,ִ:,ִ:,ִ:,ִ:,ִ:,ִ:,ִ:,ִ:,ִ:,ִ:,ִ:,ִ:,ִ:,ִ:,ִ:,ִ:,ִ:,ִ:,ִ:,ִ:,ִ:,ִ:,k0;&J&J&J&JLYn¿¾¶רנÚרנÚרנÚרנÚרנÚרנÚרנÚרנÚרנÚרנÚרנÚרנÚרנÚרנÚרנÚרנÚרנÚרנÚרנÚרנÚרנÚרנÚרנÚרנÚרנÚרנÚרנÚרנÚרנÚרנÚרנÚרנÚ„„„„„„„„„ט²:ט²:ט²:ט²:ט²:ט²:ט²:ט²:ט²:ט²:ט²:ט²:ט²:ט²:ט²:HIF&J&J&J&J&J˜54ִ:,ִ:,ִ:,ִ:,ִ:,ִ:,ִ:,ִ:,ִ:,ִ:,ִ:,ִ:,ִ:,ִ:,ִ:,ִ:,ִ:,ִ:,ִ:,ִ:,ִ:,ִ:,ִ:,ִ:,ִ:,ִ:,ִ:,ִ:,ִ:,ִ:,ִ:,ִ:,ִ:,ִ:,ִ:,ִ:,ִ:,ִ:,ִ:,ִ:,ִ:,ִ:,ִ:,ִ:,ִ:,ִ:,ִ:,ִ:,ִ:,ִ:,ִ:,ִ:,ִ:,ִ:,ִ:,ִ:,k0;&J&J&J&J&J…‹’רנÚרנÚרנÚרנÚרנÚרנÚרנÚרנÚרנÚרנÚרנÚרנÚרנÚרנÚרנÚרנÚרנÚרנÚרנÚרנÚרנÚרנÚרנÚרנÚרנÚרנÚרנÚרנÚרנÚרנÚרנÚרנÚרנÚ†÷³„„„„„„„„„ט²:ט²:ט²:ט²:ט²:ט²:ט²:ט²:ט²:ט²:ט²:ט²:ט²:ט²:ט²:ט²:}lB&J&J&J&J&J?+Cִ:,ִ:,ִ:,ִ:,ִ:,ִ:,ִ:,ִ:,ִ:,ִ:,ִ:,ִ:,ִ:,ִ:,ִ:,ִ:,ִ:,ִ:,ִ:,ִ:,ִ:,ִ:,ִ:,ִ:,ִ:,ִ:,ִ:,ִ:,ִ:,ִ:,ִ:,ִ:,ִ:,ִ:,ִ:,ִ:,ִ:,ִ:,ִ:,ִ:,ִ:,ִ:,ִ:,ִ:,ִ:,ִ:,ִ:,ִ:,ִ:,ִ:,ִ:,ִ:,ִ:,k0;&J&J&J&J&J…‹’רנÚרנÚרנÚרנÚרנÚרנÚרנÚרנÚרנÚרנÚרנÚרנÚרנÚרנÚרנÚרנÚרנÚרנÚרנÚרנÚרנÚרנÚרנÚרנÚרנÚרנÚרנÚרנÚרנÚרנÚרנÚרנÚרנÚרנÚרנÚ„„„„„„„„„„ט²:ט²:ט²:ט²:ט²:ט²:ט²:ט²:ט²:ט²:ט²:ט²:ט²:ט²:ט²:ט²:ט²:³>&J&J&J&J&J?+Cִ:,ִ:,ִ:,ִ:,ִ:,ִ:,ִ:,ִ:,ִ:,ִ:,ִ:,ִ:,ִ:,ִ:,ִ:,ִ:,ִ:,ִ:,ִ:,ִ:,ִ:,ִ:,ִ:,ִ:,ִ:,ִ:,ִ:,ִ:,ִ:,ִ:,ִ:,ִ:,ִ:,ִ:,ִ:,ִ:,ִ:,ִ:,ִ:,ִ:,ִ:,ִ:,ִ:,ִ:,ִ:,ִ:,ִ:,ִ:,ִ:,˜54?+C&J&J&J&J&J…‹’רנÚרנÚרנÚרנÚרנÚרנÚרנÚרנÚרנÚרנÚרנÚרנÚרנÚרנÚרנÚרנÚרנÚרנÚרנÚרנÚרנÚרנÚרנÚרנÚרנÚרנÚרנÚרנÚרנÚרנÚרנÚרנÚרנÚרנÚרנÚרנÚ†÷³„„„„„„„„„„ט²:ט²:ט²:ט²:ט²:ט²:ט²:ט²:ט²:ט²:ט²:ט²:ט²:ט²:ט²:ט²:ט²:ט²:³>HIF&J&J&J&J&J˜54ִ:,ִ:,ִ:,ִ:,ִ:,ִ:,ִ:,ִ:,ִ:,ִ:,ִ:,ִ:,ִ:,ִ:,ִ:,ִ:,ִ:,ִ:,ִ:,ִ:,ִ:,ִ:,ִ:,ִ:,ִ:,ִ:,ִ:,ִ:,ִ:,ִ:,ִ:,ִ:,ִ:,ִ:,ִ:,ִ:,ִ:,ִ:,ִ:,ִ:,ִ:,ִ:,ִ:,ִ:,ִ:,˜54?+C&J&J&J&J&J…‹’רנÚרנÚרנÚרנÚרנÚרנÚרנÚרנÚרנÚרנÚרנÚרנÚרנÚרנÚרנÚרנÚרנÚרנÚרנÚרנÚרנÚרנÚרנÚרנÚרנÚרנÚרנÚרנÚרנÚרנÚרנÚרנÚרנÚרנÚרנÚרנÚרנÚרנÚ„„„„„„„„„„„ט²:ט²:ט²:ט²:ט²:ט²:ט²:ט²:ט²:ט²:ט²:ט²:ט²:ט²:ט²:ט²:ט²:ט²:ט²:ט²:HIF&J&J&J&J&J?+Cִ:,ִ:,ִ:,ִ:,ִ:,ִ:,ִ:,ִ:,ִ:,ִ:,ִ:,ִ:,ִ:,ִ:,ִ:,ִ:,ִ:,ִ:,ִ:,ִ:,ִ:,ִ:,ִ:,ִ:,ִ:,ִ:,ִ:,ִ:,ִ:,ִ:,ִ:,ִ:,ִ:,ִ:,ִ:,ִ:,ִ:,ִ:,ִ:,ִ:,ִ:,ִ:,k0;?+C&J&J&J&JLYn¿¾¶רנÚרנÚרנÚרנÚרנÚרנÚרנÚרנÚרנÚרנÚרנÚרנÚרנÚרנÚרנÚרנÚרנÚרנÚרנÚרנÚרנÚרנÚרנÚרנÚרנÚרנÚרנÚרנÚרנÚרנÚרנÚרנÚרנÚרנÚרנÚרנÚרנÚרנÚרנÚM „„„„„„„„„„„ט²:ט²:ט²:ט²:ט²:ט²:ט²:ט²:ט²:ט²:ט²:ט²:ט²:ט²:ט²:ט²:ט²:ט²:ט²:ט²:ט²:}lB&J&J&J&J&J?+C˜54ִ:,ִ:,ִ:,ִ:,ִ:,ִ:,ִ:,ִ:,ִ:,ִ:,ִ:,ִ:,ִ:,ִ:,ִ:,ִ:,ִ:,ִ:,ִ:,ִ:,ִ:,ִ:,ִ:,ִ:,ִ:,ִ:,ִ:,ִ:,ִ:,ִ:,ִ:,ִ:,ִ:,ִ:,ִ:,ִ:,ִ:,ִ:,k0;&J&J&J&J&JLYn¿¾¶רנÚרנÚרנÚרנÚרנÚרנÚרנÚרנÚרנÚרנÚרנÚרנÚרנÚרנÚרנÚרנÚרנÚרנÚרנÚרנÚרנÚרנÚרנÚרנÚרנÚרנÚרנÚרנÚרנÚרנÚרנÚרנÚרנÚרנÚרנÚרנÚרנÚרנÚרנÚרנÚ¿ױַ„„„„„„„„„„„„ט²:ט²:ט²:ט²:ט²:ט²:ט²:ט²:ט²:ט²:ט²:ט²:ט²:ט²:ט²:ט²:ט²:ט²:ט²:ט²:ט²:ט²:³>HIF&J&J&J&J&Jk0;ִ:,ִ:,ִ:,ִ:,ִ:,ִ:,ִ:,ִ:,ִ:,ִ:,ִ:,ִ:,ִ:,ִ:,ִ:,ִ:,ִ:,ִ:,ִ:,ִ:,ִ:,ִ:,ִ:,ִ:,ִ:,ִ:,ִ:,ִ:,ִ:,ִ:,ִ:,ִ:,ִ:,ִ:,˜54?+C&J&J&J&J&J…‹’רנÚרנÚרנÚרנÚרנÚרנÚרנÚרנÚרנÚרנÚרנÚרנÚרנÚרנÚרנÚרנÚרנÚרנÚרנÚרנÚרנÚרנÚרנÚרנÚרנÚרנÚרנÚרנÚרנÚרנÚרנÚרנÚרנÚרנÚרנÚרנÚרנÚרנÚרנÚרנÚרנÚרנÚרנÚM „„„„„„„„„„„„ט²:ט²:ט²:ט²:ט²:ט²:ט²:ט²:ט²:ט²:ט²:ט²:ט²:ט²:ט²:ט²:ט²:ט²:ט²:ט²:ט²:ט²:ט²:ט²:}lB&J&J&J&J&J?+C˜54ִ:,ִ:,ִ:,ִ:,ִ:,ִ:,ִ:,ִ:,ִ:,ִ:,ִ:,ִ:,ִ:,ִ:,ִ:,ִ:,ִ:,ִ:,ִ:,ִ:,ִ:,ִ:,ִ:,ִ:,ִ:,ִ:,ִ:,ִ:,ִ:,ִ:,k0;&J&J&J&J&JLYn…‹’רנÚרנÚרנÚרנÚרנÚרנÚרנÚרנÚרנÚרנÚרנÚרנÚרנÚרנÚרנÚרנÚרנÚרנÚרנÚרנÚרנÚרנÚרנÚרנÚרנÚרנÚרנÚרנÚרנÚרנÚרנÚרנÚרנÚרנÚרנÚרנÚרנÚרנÚרנÚרנÚרנÚרנÚרנÚרנÚ†÷³„„„„„„„„„„„„„ט²:ט²:ט²:ט²:ט²:ט²:ט²:ט²:ט²:ט²:ט²:ט²:ט²:ט²:ט²:ט²:ט²:ט²:ט²:ט²:ט²:ט²:ט²:ט²:ט²:³>HIF&J&J&J&J&J?+Cִ:,ִ:,ִ:,ִ:,ִ:,ִ:,ִ:,ִ:,ִ:,ִ:,ִ:,ִ:,ִ:,ִ:,ִ:,ִ:,ִ:,ִ:,ִ:,ִ:,ִ:,ִ:,ִ:,ִ:,ִ:,ִ:,k0;?+C&J&J&J&J&J…‹’¿¾¶רנÚרנÚרנÚרנÚרנÚרנÚרנÚרנÚרנÚרנÚרנÚרנÚרנÚרנÚרנÚרנÚרנÚרנÚרנÚרנÚרנÚרנÚרנÚרנÚרנÚרנÚרנÚרנÚרנÚרנÚרנÚרנÚרנÚרנÚרנÚרנÚרנÚרנÚרנÚרנÚרנÚרנÚרנÚרנÚרנÚ¿ױַ„„„„„„„„„„„„„„ט²:ט²:ט²:ט²:ט²:ט²:ט²:ט²:ט²:ט²:ט²:ט²:ט²:ט²:ט²:ט²:ט²:ט²:ט²:ט²:ט²:ט²:ט²:ט²:ט²:ט²:ט²:}lB&J&J&J&J&J&Jk0;ִ:,ִ:,ִ:,ִ:,ִ:,ִ:,ִ:,ִ:,ִ:,ִ:,ִ:,ִ:,ִ:,ִ:,ִ:,ִ:,ִ:,ִ:,ִ:,ִ:,ִ:,˜54k0;&J&J&J&J&JLYn…‹’רנÚרנÚרנÚרנÚרנÚרנÚרנÚרנÚרנÚרנÚרנÚרנÚרנÚרנÚרנÚרנÚרנÚרנÚרנÚרנÚרנÚרנÚרנÚרנÚרנÚרנÚרנÚרנÚרנÚרנÚרנÚרנÚרנÚרנÚרנÚרנÚרנÚרנÚרנÚרנÚרנÚרנÚרנÚרנÚרנÚרנÚרנÚרנÚM „„„„„„„„„„„„„„ט²:ט²:ט²:ט²:ט²:ט²:ט²:ט²:ט²:ט²:ט²:ט²:ט²:ט²:ט²:ט²:ט²:ט²:ט²:ט²:ט²:ט²:ט²:ט²:ט²:ט²:ט²:ט²:³>HIF&J&J&J&J&J?+C˜54ִ:,ִ:,ִ:,ִ:,ִ:,ִ:,ִ:,ִ:,ִ:,ִ:,ִ:,ִ:,ִ:,ִ:,ִ:,ִ:,˜54k0;&J&J&J&J&J&J…‹’רנÚרנÚרנÚרנÚרנÚרנÚרנÚרנÚרנÚרנÚרנÚרנÚרנÚרנÚרנÚרנÚרנÚרנÚרנÚרנÚרנÚרנÚרנÚרנÚרנÚרנÚרנÚרנÚרנÚרנÚרנÚרנÚרנÚרנÚרנÚרנÚרנÚרנÚרנÚרנÚרנÚרנÚרנÚרנÚרנÚרנÚרנÚרנÚרנÚרנÚM „„„„„„„„„„„„„„„ט²:ט²:ט²:ט²:ט²:ט²:ט²:ט²:ט²:ט²:ט²:ט²:ט²:ט²:ט²:ט²:ט²:ט²:ט²:ט²:ט²:ט²:ט²:ט²:ט²:ט²:ט²:ט²:ט²:ט²:³>&J&J&J&J&J&J?+C˜54ִ:,ִ:,ִ:,ִ:,ִ:,ִ:,ִ:,ִ:,ִ:,ִ:,ִ:,˜54k0;&J&J&J&J&J&J…‹’¿¾¶רנÚרנÚרנÚרנÚרנÚרנÚרנÚרנÚרנÚרנÚרנÚרנÚרנÚרנÚרנÚרנÚרנÚרנÚרנÚרנÚרנÚרנÚרנÚרנÚרנÚרנÚרנÚרנÚרנÚרנÚרנÚרנÚרנÚרנÚרנÚרנÚרנÚרנÚרנÚרנÚרנÚרנÚרנÚרנÚרנÚרנÚרנÚרנÚרנÚרנÚרנÚ¿ױַ„„„„„„„„„„„„„„„„ט²:ט²:ט²:ט²:ט²:ט²:ט²:ט²:ט²:ט²:ט²:ט²:ט²:ט²:ט²:ט²:ט²:ט²:ט²:ט²:ט²:ט²:ט²:ט²:ט²:ט²:ט²:ט²:ט²:ט²:ט²:ט²:}lB&J&J&J&J&J&J?+C˜54ִ:,ִ:,ִ:,ִ:,ִ:,ִ:,˜54k0;&J&J&J&J&J&J…‹’¿¾¶רנÚרנÚרנÚרנÚרנÚרנÚרנÚרנÚרנÚרנÚרנÚרנÚרנÚרנÚרנÚרנÚרנÚרנÚרנÚרנÚרנÚרנÚרנÚרנÚרנÚרנÚרנÚרנÚרנÚרנÚרנÚרנÚרנÚרנÚרנÚרנÚרנÚרנÚרנÚרנÚרנÚרנÚרנÚרנÚרנÚרנÚרנÚרנÚרנÚרנÚרנÚרנÚרנÚ¿ױַ„„„„„„„„„„„„„„„„„ט²:ט²:ט²:ט²:ט²:ט²:ט²:ט²:ט²:ט²:ט²:ט²:ט²:ט²:ט²:ט²:ט²:ט²:ט²:ט²:ט²:ט²:ט²:ט²:ט²:ט²:ט²:ט²:ט²:ט²:ט²:ט²:ט²:ט²:HIF&J&J&J&J&J&J?+C˜54ִ:,˜54k0;&J&J&J&J&J&J…‹’¿¾¶רנÚרנÚרנÚרנÚרנÚרנÚרנÚרנÚרנÚרנÚרנÚרנÚרנÚרנÚרנÚרנÚרנÚרנÚרנÚרנÚרנÚרנÚרנÚרנÚרנÚרנÚרנÚרנÚרנÚרנÚרנÚרנÚרנÚרנÚרנÚרנÚרנÚרנÚרנÚרנÚרנÚרנÚרנÚרנÚרנÚרנÚרנÚרנÚרנÚרנÚרנÚרנÚרנÚרנÚרנÚרנÚM „„„„„„„„„„„„„„„„„ט²:ט²:ט²:ט²:ט²:ט²:ט²:ט²:ט²:ט²:ט²:ט²:ט²:ט²:ט²:ט²:ט²:ט²:ט²:ט²:ט²:ט²:ט²:ט²:ט²:ט²:ט²:ט²:ט²:ט²:ט²:ט²:ט²:ט²:ט²:³>HIF&J&J&J&J&J&J&J&J&J&J&J&J…‹’¿¾¶רנÚרנÚרנÚרנÚרנÚרנÚרנÚרנÚרנÚרנÚרנÚרנÚרנÚרנÚרנÚרנÚרנÚרנÚרנÚרנÚרנÚרנÚרנÚרנÚרנÚרנÚרנÚרנÚרנÚרנÚרנÚרנÚרנÚרנÚרנÚרנÚרנÚרנÚרנÚרנÚרנÚרנÚרנÚרנÚרנÚרנÚרנÚרנÚרנÚרנÚרנÚרנÚרנÚרנÚרנÚרנÚרנÚרנÚM „„„„„„„„„„„„„„„„„„ט²:ט²:ט²:ט²:ט²:ט²:ט²:ט²:ט²:ט²:ט²:ט²:ט²:ט²:ט²:ט²:ט²:ט²:ט²:ט²:ט²:ט²:ט²:ט²:ט²:ט²:ט²:ט²:ט²:ט²:ט²:ט²:ט²:ט²:ט²:ט²:ט²:}lB&J&J&J&J&J&J&JLYn…‹’רנÚרנÚרנÚרנÚרנÚרנÚרנÚרנÚרנÚרנÚרנÚרנÚרנÚרנÚרנÚרנÚרנÚרנÚרנÚרנÚרנÚרנÚרנÚרנÚרנÚרנÚרנÚרנÚרנÚרנÚרנÚרנÚרנÚרנÚרנÚרנÚרנÚרנÚרנÚרנÚרנÚרנÚרנÚרנÚרנÚרנÚרנÚרנÚרנÚרנÚרנÚרנÚרנÚרנÚרנÚרנÚרנÚרנÚרנÚרנÚרנÚM „„„„„„„„„„„„„„„„„„„ט²:ט²:ט²:ט²:ט²:ט²:ט²:ט²:ט²:ט²:ט²:ט²:ט²:ט²:ט²:ט²:ט²:ט²:ט²:ט²:ט²:ט²:ט²:ט²:ט²:ט²:ט²:ט²:ט²:ט²:ט²:ט²:ט²:ט²:}lBHIF&J&J&J&J&J&J…‹’¿¾¶רנÚרנÚרנÚרנÚרנÚרנÚרנÚרנÚרנÚרנÚרנÚרנÚרנÚרנÚרנÚרנÚרנÚרנÚרנÚרנÚרנÚרנÚרנÚרנÚרנÚרנÚרנÚרנÚרנÚרנÚרנÚרנÚרנÚרנÚרנÚרנÚרנÚרנÚרנÚרנÚרנÚרנÚרנÚרנÚרנÚרנÚרנÚרנÚרנÚרנÚרנÚרנÚרנÚרנÚרנÚרנÚרנÚרנÚרנÚרנÚרנÚרנÚרנÚM „„„„„„„„„„„„„„„„„„„„ט²:ט²:ט²:ט²:ט²:ט²:ט²:ט²:ט²:ט²:ט²:ט²:ט²:ט²:ט²:ט²:ט²:ט²:ט²:ט²:ט²:ט²:ט²:ט²:ט²:ט²:ט²:ט²:ט²:ט²:}lB}lB&J&J&J&J&J&JLYn…‹’רנÚרנÚרנÚרנÚרנÚרנÚרנÚרנÚרנÚרנÚרנÚרנÚרנÚרנÚרנÚרנÚרנÚרנÚרנÚרנÚרנÚרנÚרנÚרנÚרנÚרנÚרנÚרנÚרנÚרנÚרנÚרנÚרנÚרנÚרנÚרנÚרנÚרנÚרנÚרנÚרנÚרנÚרנÚרנÚרנÚרנÚרנÚרנÚרנÚרנÚרנÚרנÚרנÚרנÚרנÚרנÚרנÚרנÚרנÚרנÚרנÚרנÚרנÚרנÚרנÚרנÚM „„„„„„„„„„„„„„„„„„„„„ט²:ט²:ט²:ט²:ט²:ט²:ט²:ט²:ט²:ט²:ט²:ט²:ט²:ט²:ט²:ט²:ט²:ט²:ט²:ט²:ט²:ט²:ט²:ט²:ט²:ט²:}lB}lB&J&J&J&J&J&JLYn…‹’¿¾¶רנÚרנÚרנÚרנÚרנÚרנÚרנÚרנÚרנÚרנÚרנÚרנÚרנÚרנÚרנÚרנÚרנÚרנÚרנÚרנÚרנÚרנÚרנÚרנÚרנÚרנÚרנÚרנÚרנÚרנÚרנÚרנÚרנÚרנÚרנÚרנÚרנÚרנÚרנÚרנÚרנÚרנÚרנÚרנÚרנÚרנÚרנÚרנÚרנÚרנÚרנÚרנÚרנÚרנÚרנÚרנÚרנÚרנÚרנÚרנÚרנÚרנÚרנÚרנÚרנÚרנÚרנÚרנÚM „„„„„„„„„„„„„„„„„„„„„„ט²:ט²:ט²:ט²:ט²:ט²:ט²:ט²:ט²:ט²:ט²:ט²:ט²:ט²:ט²:ט²:ט²:ט²:ט²:ט²:ט²:³>}lB}lB&J&J&J&J&J&JLYn…‹’¿¾¶רנÚרנÚרנÚרנÚרנÚרנÚרנÚרנÚרנÚרנÚרנÚרנÚרנÚרנÚרנÚרנÚרנÚרנÚרנÚרנÚרנÚרנÚרנÚרנÚרנÚרנÚרנÚרנÚרנÚרנÚרנÚרנÚרנÚרנÚרנÚרנÚרנÚרנÚרנÚרנÚרנÚרנÚרנÚרנÚרנÚרנÚרנÚרנÚרנÚרנÚרנÚרנÚרנÚרנÚרנÚרנÚרנÚרנÚרנÚרנÚרנÚרנÚרנÚרנÚרנÚרנÚרנÚרנÚרנÚרנÚרנÚM „„„„„„„„„„„„„„„„„„„„„„„ט²:ט²:ט²:ט²:ט²:ט²:ט²:ט²:ט²:ט²:ט²:ט²:ט²:ט²:ט²:ט²:ט²:³>}lBHIF&J&J&J&J&J&JLYn…‹’¿¾¶רנÚרנÚרנÚרנÚרנÚרנÚרנÚרנÚרנÚרנÚרנÚרנÚרנÚרנÚרנÚרנÚרנÚרנÚרנÚרנÚרנÚרנÚרנÚרנÚרנÚרנÚרנÚרנÚרנÚרנÚרנÚרנÚרנÚרנÚרנÚרנÚרנÚרנÚרנÚרנÚרנÚרנÚרנÚרנÚרנÚרנÚרנÚרנÚרנÚרנÚרנÚרנÚרנÚרנÚרנÚרנÚרנÚרנÚרנÚרנÚרנÚרנÚרנÚרנÚרנÚרנÚרנÚרנÚרנÚרנÚרנÚרנÚרנÚרנÚM „„„„„„„„„„„„„„„„„„„„„„„„ט²:ט²:ט²:ט²:ט²:ט²:ט²:ט²:ט²:ט²:ט²:ט²:³>}lB}lB&J&J&J&J&J&J&J…‹’…‹’רנÚרנÚרנÚרנÚרנÚרנÚרנÚרנÚרנÚרנÚרנÚרנÚרנÚרנÚרנÚרנÚרנÚרנÚרנÚרנÚרנÚרנÚרנÚרנÚרנÚרנÚרנÚרנÚרנÚרנÚרנÚרנÚרנÚרנÚרנÚרנÚרנÚרנÚרנÚרנÚרנÚרנÚרנÚרנÚרנÚרנÚרנÚרנÚרנÚרנÚרנÚרנÚרנÚרנÚרנÚרנÚרנÚרנÚרנÚרנÚרנÚרנÚרנÚרנÚרנÚרנÚרנÚרנÚרנÚרנÚרנÚרנÚרנÚרנÚרנÚרנÚרנÚרנÚM „„„„„„„„„„„„„„„„„„„„„„„„„ט²:ט²:ט²:ט²:ט²:ט²:ט²:ט²:}lB}lBHIF&J&J&J&J&J&J…‹’…‹’¿¾¶רנÚרנÚרנÚרנÚרנÚרנÚרנÚרנÚרנÚרנÚרנÚרנÚרנÚרנÚרנÚרנÚרנÚרנÚרנÚרנÚרנÚרנÚרנÚרנÚרנÚרנÚרנÚרנÚרנÚרנÚרנÚרנÚרנÚרנÚרנÚרנÚרנÚרנÚרנÚרנÚרנÚרנÚרנÚרנÚרנÚרנÚרנÚרנÚרנÚרנÚרנÚרנÚרנÚרנÚרנÚרנÚרנÚרנÚרנÚרנÚרנÚרנÚרנÚרנÚרנÚרנÚרנÚרנÚרנÚרנÚרנÚרנÚרנÚרנÚרנÚרנÚרנÚרנÚרנÚרנÚ¿ױַ„„„„„„„„„„„„„„„„„„„„„„„„„„„ט²:ט²:³>}lB}lB&J&J&J&J&J&J&JLYn…‹’…‹’רנÚרנÚרנÚרנÚרנÚרנÚרנÚרנÚרנÚרנÚרנÚרנÚרנÚרנÚרנÚרנÚרנÚרנÚרנÚרנÚרנÚרנÚרנÚרנÚרנÚרנÚרנÚרנÚרנÚרנÚרנÚרנÚרנÚרנÚרנÚרנÚרנÚרנÚרנÚרנÚרנÚרנÚרנÚרנÚרנÚרנÚרנÚרנÚרנÚרנÚרנÚרנÚרנÚרנÚרנÚרנÚרנÚרנÚרנÚרנÚרנÚרנÚרנÚרנÚרנÚרנÚרנÚרנÚרנÚרנÚרנÚרנÚרנÚרנÚרנÚרנÚרנÚרנÚרנÚרנÚרנÚרנÚרנÚרנÚ†÷³„„„„„„„„„„„„„„„„„„„„„„„„„„„„&J&J&J&J&J&J&J…‹’…‹’…‹’רנÚרנÚרנÚרנÚרנÚרנÚרנÚרנÚרנÚרנÚרנÚרנÚרנÚרנÚרנÚרנÚרנÚרנÚרנÚרנÚרנÚרנÚרנÚרנÚרנÚרנÚרנÚרנÚרנÚרנÚרנÚרנÚרנÚרנÚרנÚרנÚרנÚרנÚרנÚרנÚרנÚרנÚרנÚרנÚרנÚרנÚרנÚרנÚרנÚרנÚרנÚרנÚרנÚרנÚרנÚרנÚרנÚרנÚרנÚרנÚרנÚרנÚרנÚרנÚרנÚרנÚרנÚרנÚרנÚרנÚרנÚרנÚרנÚרנÚרנÚרנÚרנÚרנÚרנÚרנÚרנÚרנÚרנÚרנÚרנÚרנÚרנÚרנÚM „„„„„„„„„„„„„„„„„„„„„„„„„„„„„&JLYn…‹’…‹’¿¾¶רנÚרנÚרנÚרנÚרנÚרנÚרנÚרנÚרנÚרנÚרנÚרנÚרנÚרנÚרנÚרנÚרנÚרנÚרנÚרנÚרנÚרנÚרנÚרנÚרנÚרנÚרנÚרנÚרנÚרנÚרנÚרנÚרנÚרנÚרנÚרנÚרנÚרנÚרנÚרנÚרנÚרנÚרנÚרנÚרנÚרנÚרנÚרנÚרנÚרנÚרנÚרנÚרנÚרנÚרנÚרנÚרנÚרנÚרנÚרנÚרנÚרנÚרנÚרנÚרנÚרנÚרנÚרנÚרנÚרנÚרנÚרנÚרנÚרנÚרנÚרנÚרנÚרנÚרנÚרנÚרנÚרנÚרנÚרנÚרנÚרנÚרנÚרנÚרנÚרנÚרנÚ¿ױַ„„„„„„„„„„„„„„„„„„„„„„„„„„„„„„„רנÚרנÚרנÚרנÚרנÚרנÚרנÚרנÚרנÚרנÚרנÚרנÚרנÚרנÚרנÚרנÚרנÚרנÚרנÚרנÚרנÚרנÚרנÚרנÚרנÚרנÚרנÚרנÚרנÚרנÚרנÚרנÚרנÚרנÚרנÚרנÚרנÚרנÚרנÚרנÚרנÚרנÚרנÚרנÚרנÚרנÚרנÚרנÚרנÚרנÚרנÚרנÚרנÚרנÚרנÚרנÚרנÚרנÚרנÚרנÚרנÚרנÚרנÚרנÚרנÚרנÚרנÚרנÚרנÚרנÚרנÚרנÚרנÚרנÚרנÚרנÚרנÚרנÚרנÚרנÚרנÚרנÚרנÚרנÚרנÚרנÚרנÚרנÚרנÚרנÚרנÚרנÚרנÚרנÚרנÚM „„„„„„„„„„„„„„„„„„„„„„„„„„„„„„„„רנÚרנÚרנÚרנÚרנÚרנÚרנÚרנÚרנÚרנÚרנÚרנÚרנÚרנÚרנÚרנÚרנÚרנÚרנÚרנÚרנÚרנÚרנÚרנÚרנÚרנÚרנÚרנÚרנÚרנÚרנÚרנÚרנÚרנÚרנÚרנÚרנÚרנÚרנÚרנÚרנÚרנÚרנÚרנÚרנÚרנÚרנÚרנÚרנÚרנÚרנÚרנÚרנÚרנÚרנÚרנÚרנÚרנÚרנÚרנÚרנÚרנÚרנÚרנÚרנÚרנÚרנÚרנÚרנÚרנÚרנÚרנÚרנÚרנÚרנÚרנÚרנÚרנÚרנÚרנÚרנÚרנÚרנÚרנÚרנÚרנÚרנÚרנÚרנÚרנÚרנÚרנÚרנÚ†÷³„„„„„„„„„„„„„„„„„„„„„„„„„„„„„„„„„„רנÚרנÚרנÚרנÚרנÚרנÚרנÚרנÚרנÚרנÚרנÚרנÚרנÚרנÚרנÚרנÚרנÚרנÚרנÚרנÚרנÚרנÚרנÚרנÚרנÚרנÚרנÚרנÚרנÚרנÚרנÚרנÚרנÚרנÚרנÚרנÚרנÚרנÚרנÚרנÚרנÚרנÚרנÚרנÚרנÚרנÚרנÚרנÚרנÚרנÚרנÚרנÚרנÚרנÚרנÚרנÚרנÚרנÚרנÚרנÚרנÚרנÚרנÚרנÚרנÚרנÚרנÚרנÚרנÚרנÚרנÚרנÚרנÚרנÚרנÚרנÚרנÚרנÚרנÚרנÚרנÚרנÚרנÚרנÚרנÚרנÚרנÚרנÚרנÚרנÚרנÚ¿ױַM „„„„„„„„„„„„„„„„„„„„„„„„„„„„„„„„„„„רנÚרנÚרנÚרנÚרנÚרנÚרנÚרנÚרנÚרנÚרנÚרנÚרנÚרנÚרנÚרנÚרנÚרנÚרנÚרנÚרנÚרנÚרנÚרנÚרנÚרנÚרנÚרנÚרנÚרנÚרנÚרנÚרנÚרנÚרנÚרנÚרנÚרנÚרנÚרנÚרנÚרנÚרנÚרנÚרנÚרנÚרנÚרנÚרנÚרנÚרנÚרנÚרנÚרנÚרנÚרנÚרנÚרנÚרנÚרנÚרנÚרנÚרנÚרנÚרנÚרנÚרנÚרנÚרנÚרנÚרנÚרנÚרנÚרנÚרנÚרנÚרנÚרנÚרנÚרנÚרנÚרנÚרנÚרנÚרנÚרנÚרנÚרנÚרנÚ¿ױַM „„„„„„„„„„„„„„„„„„„„„„„„„„„„„„„„„„„„„רנÚרנÚרנÚרנÚרנÚרנÚרנÚרנÚרנÚרנÚרנÚרנÚרנÚרנÚרנÚרנÚרנÚרנÚרנÚרנÚרנÚרנÚרנÚרנÚרנÚרנÚרנÚרנÚרנÚרנÚרנÚרנÚרנÚרנÚרנÚרנÚרנÚרנÚרנÚרנÚרנÚרנÚרנÚרנÚרנÚרנÚרנÚרנÚרנÚרנÚרנÚרנÚרנÚרנÚרנÚרנÚרנÚרנÚרנÚרנÚרנÚרנÚרנÚרנÚרנÚרנÚרנÚרנÚרנÚרנÚרנÚרנÚרנÚרנÚרנÚרנÚרנÚרנÚרנÚרנÚרנÚרנÚרנÚרנÚרנÚרנÚרנÚרנÚ¿ױַ†÷³†÷³†÷³†÷³†÷³†÷³†÷³†÷³†÷³†÷³†÷³†÷³†÷³†÷³†÷³†÷³†÷³†÷³†÷³†÷³†÷³†÷³†÷³†÷³†÷³†÷³†÷³†÷³†÷³†÷³†÷³†÷³†÷³†÷³†÷³†÷³†÷³†÷³†÷³רנÚרנÚרנÚרנÚרנÚרנÚרנÚרנÚרנÚרנÚרנÚרנÚרנÚרנÚרנÚרנÚרנÚרנÚרנÚרנÚרנÚרנÚרנÚרנÚרנÚרנÚרנÚרנÚרנÚרנÚרנÚרנÚרנÚרנÚרנÚרנÚרנÚרנÚרנÚרנÚרנÚרנÚרנÚרנÚרנÚרנÚרנÚרנÚרנÚרנÚרנÚרנÚרנÚרנÚרנÚרנÚרנÚרנÚרנÚרנÚרנÚרנÚרנÚרנÚרנÚרנÚרנÚרנÚרנÚרנÚרנÚרנÚרנÚרנÚרנÚרנÚרנÚרנÚרנÚרנÚרנÚרנÚרנÚרנÚרנÚרנÚרנÚרנÚרנÚרנÚרנÚרנÚרנÚרנÚרנÚרנÚרנÚרנÚרנÚרנÚרנÚרנÚרנÚרנÚרנÚרנÚרנÚרנÚרנÚרנÚרנÚרנÚרנÚרנÚרנÚרנÚרנÚרנÚרנÚרנÚרנÚרנÚרנÚרנÚרנÚרנÚרנÚרנÚרנÚרנÚרנÚרנÚרנÚרנÚרנÚרנÚרנÚרנÚרנÚרנÚרנÚרנÚרנÚרנÚרנÚרנÚרנÚרנÚרנÚרנÚרנÚרנÚרנÚרנÚרנÚרנÚרנÚרנÚרנÚרנÚרנÚרנÚרנÚרנÚרנÚרנÚרנÚרנÚרנÚרנÚרנÚרנÚרנÚרנÚרנÚרנÚרנÚרנÚרנÚרנÚרנÚרנÚרנÚרנÚרנÚרנÚרנÚרנÚרנÚרנÚרנÚרנÚרנÚרנÚרנÚרנÚרנÚרנÚרנÚרנÚרנÚרנÚרנÚרנÚרנÚרנÚרנÚרנÚרנÚרנÚרנÚרנÚרנÚרנÚרנÚרנÚרנÚרנÚרנÚרנÚרנÚרנÚרנÚרנÚרנÚרנÚרנÚרנÚרנÚרנÚרנÚרנÚרנÚרנÚרנÚרנÚרנÚרנÚרנÚרנÚרנÚרנÚרנÚרנÚרנÚרנÚרנÚרנÚרנÚרנÚרנÚרנÚרנÚרנÚרנÚרנÚרנÚרנÚרנÚרנÚרנÚרנÚרנÚרנÚרנÚרנÚרנÚרנÚרנÚרנÚרנÚרנÚרנÚרנÚרנÚרנÚרנÚרנÚרנÚרנÚרנÚרנÚרנÚרנÚרנÚרנÚרנÚרנÚרנÚרנÚרנÚרנÚרנÚרנÚרנÚרנÚרנÚרנÚרנÚרנÚרנÚרנÚרנÚרנÚרנÚרנÚרנÚרנÚרנÚרנÚרנÚרנÚרנÚרנÚרנÚרנÚרנÚרנÚרנÚרנÚרנÚרנÚרנÚרנÚרנÚרנÚרנÚרנÚרנÚרנÚרנÚרנÚרנÚרנÚרנÚרנÚרנÚרנÚרנÚרנÚרנÚרנÚרנÚרנÚרנÚרנÚרנÚרנÚרנÚרנÚרנÚרנÚרנÚרנÚרנÚרנÚרנÚרנÚרנÚרנÚרנÚרנÚרנÚרנÚרנÚרנÚרנÚרנÚרנÚרנÚרנÚרנÚרנÚרנÚרנÚרנÚרנÚרנÚרנÚרנÚרנÚרנÚרנÚרנÚרנÚרנÚרנÚרנÚרנÚרנÚרנÚרנÚרנÚרנÚרנÚרנÚרנÚרנÚרנÚרנÚרנÚרנÚרנÚרנÚרנÚרנÚרנÚרנÚרנÚרנÚרנÚרנÚרנÚרנÚרנÚרנÚרנÚרנÚרנÚרנÚרנÚרנÚרנÚרנÚרנÚרנÚרנÚרנÚרנÚרנÚרנÚרנÚרנÚרנÚרנÚרנÚרנÚרנÚרנÚרנÚרנÚרנÚרנÚרנÚרנÚרנÚרנÚרנÚרנÚרנÚרנÚרנÚרנÚרנÚרנÚרנÚרנÚרנÚרנÚרנÚרנÚרנÚרנÚרנÚרנÚרנÚרנÚרנÚרנÚרנÚרנÚרנÚרנÚרנÚרנÚרנÚרנÚרנÚרנÚרנÚרנÚרנÚרנÚרנÚרנÚרנÚרנÚרנÚרנÚרנÚרנÚרנÚרנÚרנÚרנÚרנÚרנÚרנÚרנÚרנÚרנÚרנÚרנÚרנÚרנÚרנÚרנÚרנÚרנÚרנÚרנÚרנÚרנÚרנÚרנÚרנÚרנÚרנÚרנÚרנÚרנÚרנÚרנÚרנÚרנÚרנÚרנÚרנÚרנÚרנÚרנÚרנÚרנÚרנÚרנÚרנÚרנÚרנÚרנÚרנÚרנÚרנÚרנÚרנÚרנÚרנÚרנÚרנÚרנÚרנÚרנÚרנÚרנÚרנÚרנÚרנÚרנÚרנÚרנÚרנÚרנÚרנÚרנÚרנÚרנÚרנÚרנÚרנÚרנÚרנÚרנÚרנÚרנÚרנÚרנÚרנÚרנÚרנÚרנÚרנÚרנÚרנÚרנÚרנÚרנÚרנÚרנÚרנÚרנÚרנÚרנÚרנÚרנÚרנÚרנÚרנÚרנÚרנÚרנÚרנÚרנÚרנÚרנÚרנÚרנÚרנÚרנÚרנÚרנÚרנÚרנÚרנÚרנÚרנÚרנÚרנÚרנÚרנÚרנÚרנÚרנÚרנÚרנÚרנÚרנÚרנÚרנÚרנÚרנÚרנÚרנÚרנÚרנÚרנÚרנÚרנÚרנÚרנÚרנÚרנÚרנÚרנÚרנÚרנÚרנÚרנÚרנÚרנÚרנÚרנÚרנÚרנÚרנÚרנÚרנÚרנÚרנÚרנÚרנÚרנÚרנÚרנÚרנÚרנÚרנÚרנÚרנÚרנÚרנÚרנÚרנÚרנÚרנÚרנÚרנÚרנÚרנÚרנÚרנÚרנÚרנÚרנÚרנÚרנÚרנÚרנÚרנÚרנÚרנÚרנÚרנÚרנÚרנÚרנÚרנÚרנÚרנÚרנÚרנÚרנÚרנÚרנÚרנÚרנÚרנÚרנÚרנÚרנÚרנÚרנÚרנÚרנÚרנÚרנÚרנÚרנÚרנÚרנÚרנÚרנÚרנÚרנÚרנÚרנÚרנÚרנÚרנÚרנÚרנÚרנÚרנÚרנÚרנÚרנÚרנÚרנÚרנÚרנÚרנÚרנÚרנÚרנÚרנÚרנÚרנÚרנÚרנÚרנÚרנÚרנÚרנÚרנÚרנÚרנÚרנÚרנÚרנÚרנÚרנÚרנÚרנÚרנÚרנÚרנÚרנÚרנÚרנÚרנÚרנÚרנÚרנÚרנÚרנÚרנÚרנÚרנÚרנÚרנÚרנÚרנÚרנÚרנÚרנÚרנÚרנÚרנÚרנÚרנÚרנÚרנÚרנÚרנÚרנÚרנÚרנÚרנÚרנÚרנÚרנÚרנÚרנÚרנÚרנÚרנÚרנÚרנÚרנÚרנÚרנÚרנÚרנÚרנÚרנÚרנÚרנÚרנÚרנÚרנÚרנÚרנÚרנÚרנÚרנÚרנÚרנÚרנÚרנÚרנÚרנÚרנÚרנÚרנÚרנÚרנÚרנÚרנÚרנÚרנÚרנÚרנÚרנÚרנÚרנÚרנÚרנÚרנÚרנÚרנÚרנÚרנÚרנÚרנÚרנÚרנÚרנÚרנÚרנÚרנÚרנÚרנÚרנÚרנÚרנÚרנÚרנÚרנÚרנÚרנÚרנÚרנÚרנÚרנÚרנÚרנÚרנÚרנÚרנÚרנÚרנÚרנÚרנÚרנÚרנÚרנÚרנÚרנÚרנÚרנÚרנÚרנÚרנÚרנÚרנÚרנÚרנÚרנÚ…‹’…‹’…‹’…‹’…‹’…‹’…‹’…‹’…‹’…‹’…‹’…‹’…‹’…‹’…‹’…‹’…‹’…‹’…‹’…‹’…‹’…‹’…‹’…‹’…‹’…‹’…‹’…‹’…‹’…‹’…‹’…‹’…‹’…‹’…‹’…‹’…‹’…‹’…‹’…‹’…‹’…‹’…‹’…‹’…‹’…‹’…‹’…‹’…‹’…‹’…‹’…‹’…‹’…‹’…‹’…‹’…‹’…‹’…‹’…‹’…‹’…‹’…‹’…‹’…‹’…‹’…‹’…‹’…‹’…‹’…‹’…‹’…‹’…‹’…‹’…‹’…‹’…‹’…‹’…‹’…‹’…‹’…‹’…‹’…‹’…‹’…‹’…‹’…‹’…‹’…‹’…‹’…‹’…‹’…‹’…‹’…‹’…‹’…‹’…‹’…‹’…‹’…‹’…‹’…‹’…‹’…‹’…‹’…‹’…‹’…‹’…‹’…‹’…‹’…‹’…‹’…‹’…‹’…‹’…‹’…‹’…‹’…‹’…‹’…‹’…‹’…‹’…‹’&J&J&J&J&J&J&J&J&J&J&J&J&J&J&J&J&J&J&J&J&J&J&J&J&J&J&J&J&J&J&J&J&J&J&J&J&J&J&J&J&J&J&J&J&J&J&J&J&J&J&J&J&J&J&J&J&J&J&J&J&J&J&J&J&J&J&J&J&J&J&J&J&J&J&J&J&J&J&J&J&J&J&J&J&J&J&J&J&J&J&J&J&J&J&J&J&J&J&J&J&J&J&J&J&J&J&J&J&J&J&J&J&J&J&J&J&J&J&J&J&J&J&J&J&J&J&J&J}lB}lB}lB}lB}lB}lB}lB}lB}lB}lB}lB}lB}lB}lB}lB}lB}lB}lB}lB}lB}lB}lB}lB}lB}lB}lB}lB}lB}lB}lB}lB}lB}lB}lB}lB}lB}lB}lB}lB}lB}lB}lB}lB}lB}lB}lB}lB}lB}lB}lB}lB}lB}lB}lB}lB}lB}lB}lB}lB}lB}lB}lB}lB}lB}lB}lB}lB}lB}lB}lB}lB}lB}lB}lB}lB}lB}lB}lB}lB}lB}lB}lB}lB}lB}lB}lB}lB}lB}lB}lB}lB}lB}lB}lB}lB}lB}lB}lB}lB}lB}lB}lB}lB}lB}lB}lB}lB}lB}lB}lB}lB}lB}lB}lB}lB}lB}lB}lB}lB}lB}lB}lB}lB}lB}lB}lB}lB}lBט²:ט²:ט²:ט²:ט²:ט²:ט²:ט²:ט²:ט²:ט²:ט²:ט²:ט²:ט²:ט²:ט²:ט²:ט²:ט²:ט²:ט²:ט²:ט²:ט²:ט²:ט²:ט²:ט²:ט²:ט²:ט²:ט²:ט²:ט²:ט²:ט²:ט²:ט²:ט²:ט²:ט²:ט²:ט²:ט²:ט²:ט²:ט²:ט²:ט²:ט²:ט²:ט²:ט²:ט²:ט²:ט²:ט²:ט²:ט²:ט²:ט²:ט²:ט²:ט²:ט²:ט²:ט²:ט²:ט²:ט²:ט²:ט²:ט²:ט²:ט²:ט²:ט²:ט²:ט²:ט²:ט²:ט²:ט²:ט²:ט²:ט²:ט²:ט²:ט²:ט²:ט²:ט²:ט²:ט²:ט²:ט²:ט²:ט²:ט²:ט²:ט²:ט²:ט²:ט²:ט²:ט²:ט²:ט²:ט²:ט²:ט²:ט²:ט²:ט²:ט²:ט²:ט²:ט²:ט²:ט²:ט²:ט²:ט²:ט²:ט²:ט²:ט²:ט²:ט²:ט²:ט²:ט²:ט²:ט²:ט²:ט²:ט²:ט²:ט²:ט²:ט²:ט²:ט²:ט²:ט²:ט²:ט²:ט²:ט²:ט²:ט²:ט²:ט²:ט²:ט²:ט²:ט²:ט²:ט²:ט²:ט²:ט²:ט²:ט²:ט²:ט²:ט²:ט²:ט²:ט²:ט²:ט²:ט²:ט²:ט²:ט²:ט²:ט²:ט²:ט²:ט²:ט²:ט²:ט²:ט²:ט²:ט²:ט²:ט²:ט²:ט²:ט²:ט²:ט²:ט²:ט²:ט²:ט²:ט²:ט²:ט²:ט²:ט²:ט²:ט²:ט²:ט²:ט²:ט²:ט²:ט²:ט²:ט²:ט²:ט²:ט²:ט²:ט²:ט²:ט²:ט²:ט²:ט²:ט²:ט²:ט²:ט²:ט²:ט²:ט²:ט²:ט²:ט²:ט²:ט²:ט²:ט²:ט²:ט²:ט²:ט²:ט²:ט²:ט²:ט²:ט²:ט²:ט²:ט²:ט²:ט²:ט²:ט²:ט²:ט²:ט²:ט²:ט²:ט²:ט²:ט²:ט²:ט²:ט²:ט²:ט²:ט²:ט²:ט²:ט²:ט²:ט²:ט²:ט²:ט²:ט²:ט²:ט²:ט²:ט²:ט²:ט²:ט²:ט²:ט²:ט²:ט²:ט²:ט²:ט²:ט²:ט²:ט²:ט²:ט²:ט²:ט²:ט²:ט²:ט²:ט²:ט²:ט²:ט²:ט²:ט²:ט²:ט²:ט²:ט²:ט²:ט²:ט²:ט²:ט²:ט²:ט²:ט²:ט²:ט²:ט²:ט²:ט²:ט²:ט²:ט²:ט²:ט²:ט²:ט²:ט²:ט²:ט²:ט²:ט²:ט²:ט²:ט²:ט²:ט²:ט²:ט²:ט²:ט²:ט²:ט²:ט²:ט²:ט²:ט²:ט²:ט²:ט²:ט²:ט²:ט²:ט²:ט²:ט²:ט²:ט²:ט²:ט²:ט²:ט²:ט²:ט²:ט²:ט²:ט²:ט²:ט²:ט²:ט²:ט²:ט²:ט²:ט²:ט²:ט²:ט²:ט²:ט²:ט²:ט²:ט²:ט²:ט²:ט²:ט²:ט²:ט²:ט²:ט²:ט²:ט²:ט²:ט²:ט²:ט²:ט²:ט²:ט²:ט²:ט²:ט²:ט²:ט²:ט²:ט²:ט²:ט²:ט²:ט²:ט²:ט²:ט²:ט²:ט²:ט²:ט²:ט²:ט²:ט²:ט²:ט²:ט²:ט²:ט²:ט²:ט²:ט²:ט²:ט²:ט²:ט²:ט²:ט²:ט²:ט²:ט²:ט²:ט²:ט²:ט²:ט²:ט²:ט²:ט²:ט²:ט²:ט²:ט²:ט²:ט²:ט²:ט²:ט²:ט²:ט²:ט²:ט²:ט²:ט²:ט²:ט²:ט²:ט²:ט²:ט²:ט²:ט²:ט²:ט²:ט²:ט²:ט²:ט²:ט²:ט²:ט²:ט²:ט²:ט²:ט²:ט²:ט²:ט²:ט²:ט²:ט²:ט²:ט²:ט²:ט²:ט²:ט²:ט²:ט²:ט²:ט²:ט²:ט²:ט²:ט²:ט²:ט²:ט²:ט²:ט²:ט²:ט²:ט²:ט²:ט²:ט²:ט²:ט²:ט²:ט²:ט²:ט²:ט²:ט²:ט²:ט²:ט²:ט²:ט²:ט²:ט²:ט²:ט²:ט²:ט²:ט²:ט²:ט²:ט²:ט²:ט²:ט²:ט²:ט²:ט²:ט²:ט²:ט²:ט²:ט²:ט²:ט²:ט²:ט²:ט²:ט²:ט²:ט²:ט²:ט²:ט²:ט²:ט²:ט²:ט²:ט²:ט²:ט²:ט²:ט²:ט²:ט²:ט²:ט²:ט²:ט²:ט²:ט²:ט²:ט²:ט²:ט²:ט²:ט²:ט²:ט²:ט²:ט²:ט²:ט²:ט²:ט²:ט²:ט²:ט²:ט²:ט²:ט²:ט²:ט²:ט²:ט²:ט²:ט²:ט²:ט²:ט²:ט²:ט²:ט²:ט²:ט²:ט²:ט²:ט²:ט²:ט²:ט²:ט²:ט²:ט²:ט²:ט²:ט²:ט²:ט²:ט²:ט²:ט²:ט²:ט²:ט²:ט²:ט²:ט²:ט²:ט²:ט²:ט²:}lB}lB}lB}lB}lB}lB}lB}lB}lB}lB}lB}lB}lB}lB}lB}lB}lB}lB}lB}lB}lB}lB}lB}lB}lB}lB}lB}lB}lB}lB}lB}lB}lB}lB}lB}lB}lB}lB}lB}lB}lB}lB}lB}lB}lB}lB}lB}lB}lB}lB}lB}lB}lB}lB}lB}lB}lB}lB}lB}lB}lB}lB}lB}lB}lB}lB}lB}lB}lB}lB}lB}lB}lB}lB}lB}lB}lB}lB}lB}lB}lB}lB}lB}lB}lB}lB}lB}lB}lB}lB}lB}lB}lB}lB}lB}lB}lB}lB}lB}lB}lB}lB}lB}lB}lB}lB}lB}lB}lB}lB}lB}lB}lB}lB}lB}lB}lB}lB}lB}lB}lB}lB}lB}lB}lB}lB}lB}lB&J&J&J&J&J&J&J&J&J&J&J&J&J&J&J&J&J&J&J&J&J&J&J&J&J&J&J&J&J&J&J&J&J&J&J&J&J&J&J&J&J&J&J&J&J&J&J&J&J&J&J&J&J&J&J&J&J&J&J&J&J&J&J&J&J&J&J&J&J&J&J&J&J&J&J&J&J&J&J&J&J&J&J&J&J&J&J&J&J&J&J&J&J&J&J&J&J&J&J&J&J&J&J&J&J&J&J&J&J&J&J&J&J&J&J&J&J&J&J&J&J&J&J&J&J&J&J&J„„„„„„„„„„„„„„„„„„„„„„„„„„„„„„„„„„„„„„„„„„„„„„„„„„„„„„„„„„„„„„„„„„„„„„„„„„„„„„„„„„„„„„„„„„„„„„„„„„„„„„„„„„„„„„„„„„„„„„„„„„„„„„„„„„„„„„„„„„„„„„„„„„„„„„„„„„„„„„„„„„„„„„„„„„„„„„„„„„„„„„„„„„„„„„„„„„„„„„„„„„„„„„„„„„„„„„„„„„„„„„„„„„„„„„„„„„„„„„„„„„„„„„„„„„„„„„„„„„„„„„„„„„„„„„„„„„„„„„„„„„„„„„„„„„„„„„„„„„„„„„„„„„„„„„„„„„„„„„„„„„„„„„„„„„„„„„„„„„„„„„„„„„„„„„„„„„„„„„„„„„„„„„„„„„„„„„„„„„„„„„„„„„„„„„„„„„„„„„„„„„„„„„„„„„„„„„„„„„„„„„„„„„„„„„„„„„„„„„„„„„„„„„„„„„„„„„„„„„„„„„„„„„„„„„„„„„„„„„„„„„„„„„„„„„„„„„„„„„„„„„„„„„„„„„„„„„„„„„„„„„„„„„„„„„„„„„„„„„„„„„„„„„„„„„„„„„„„„„„„„„„„„„„„„„„„„„„„„„„„„„„„„„„„„„„„„„„„„„„„„„„„„„„„„„„„„„„„„„„„„„„„„„„„„„„„„„„„„„„„„„„„„„„„„„„„„„„„„„„„„„„„„„„„„„„„„„„„„„„„„„„„„„„„„„„„„„„„„„„„„„„„„„„„„„„„„„„„„„„„„„„„„„„„„„„„„„„„„„„„„„„„„„„„„„„„„„„„„„„„„„„„„„„„„„„„„„„„„„„„„„„„„„„„„„„„„„„„„„„„„„„„„„„„„„„„„„„„„„„„„„„„„„„„„„„„„„„„„„„„„„„„„„„„„„„„„„„„„„„„„„„„„„„„„„„„„„„„„„„„„„„„„„„„„„„„„„„„„„„„„„„„„„„„„„„„„„„„„„„„„„„„„„„„„„„„„„„„„„„„„„„„„„„„„„„„„„„„„„„„„„„„„„„„„„„„„„„„„„„„„„„„„„„„„„„„„„„„„„„„„„„„„„„„„„„„„„„„„„„„„„„„„„„„„„„„„„„„„„„„„„„„„„„„„„„„„„„„„„„„„„„„„„„„„„„„„„„„„„„„„„„„„„„„„„„„„„„„„„„„„„„„„„„„„„„„„„„„„„„„„„„„„„„„„„„„„„„„„„„„„„„„„„„„„„„„„„„„„„„„„„„„„„„„„„„„„„„„„„„„„„„„„„„„„„„„„„„„„„„„„„„„„„„„„„„„„„„„„„„„„„„„„„„„„„„„„„„„„„„„„„„„„„„„„„„„„„„„„„„„„„„„„„„„„„„„„„„„„„„„„„„„„„„„„„„„„„„„„„„„„„„„„„„„„„„„„„„„„„„„„„„„„„„„„„„„„„„„„„„„„„„„„„„„„„„„„„„„„„„„„„„„„„„„„„„„„„„„„„„„„„„„„„„„„„„„„„„„„„„„„„„„„„„„„„„„„„„„„„„„„„„„„„„„„„„„„„„„„„„„„„„„„„„„„„„„„„„„„„„„„„„„„„„„„„„„„„„„„„„„„„„„„„„„„„„„„„„„„„„„„„„„„„„„„„„„„„„„„„„„„„„„„„„„„„„„„„„„„„„„„„„„„„„„„„„„„„„„„„„„„„„„„„„„„„„„„„„„„„„„„„„„„„„„„„„„„„„„„„„„„„„„„„„„„„„„„„„„„„„„„„„„„„„„„„„„„„„„„„„„„„„„„„„„„„„„„„„„„„„„„„„„