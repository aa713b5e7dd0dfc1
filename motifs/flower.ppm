P6
128 128
255
&J&J&J&J&J&J&J&J&J&J&J&J&J&J&J&J&J&J&J&J&J&J&J&J&J&J&J&J&J&J&J&J&J&J&J&J&J&J&J&J&J&J&J&J&J&J&J&J&J&J&J&J&J&J&J&J&J&J&J&J&J&J&J&J&J&J&J&J&J&J&J&J&J&J&J&J&J&J&J&J&J&J&J&J&J&J&J&J&J&J&J&J&J&J&J&J&J&J&J&J&J&J&J&J&J&J&J&J&J&J&J&J&J&J&J&J&J&J&J&J&J&J&J&J&J&J&J&J&J&J&J&J&J&J&J&J&J&J&J&J&J&J&J&J&J&J&J&J&J&J&J&J&J&J&J&J&J&J&J&J&J&J&J&J&J&J&J&J&J&J&J&J&J&J&J&J&J&J&J&J&J&J&J&J&J&J&J&J&J&J&J&J&J&J&J&J&J&J&J&J&J&J&J&J&J&J&J&J&J&J&J&J&J&J&J&J&J&J&J&J&J&J&J&J&J&J&J&J&J&J&J&J&J&J&J&J&J&J&J&J&J&J&J&J&J&J&J&J&J&J&J&J&J&J&J&J&J&J&J&J&J&J&J&J&J&J&J&J&J&J&J&J&J&J&J&J&J&J&J&J&J&J&J&J&J&J&J&J&J&J&J&J&J&J&J&J&J&J&J&J&J&J&J&J&J&J&J&J&J&J&J&J&J&J&J&J&J&J&J&J&J&J&J&J&J&J&J&J&J&J&J&J&J&J&J&J&J&J&J&J&J&J&J&J&J&J&J&J&J&J&J&J&J&J&J&J&J&J&J&J&J&J&J&J&J&J&J&J&J&J&J&J&J&J&J&J&J&J&J&J&J&J&J&J&J&J&J&J&J&J&J&J&J&J&J&J&J&J&J&J&J&J&J&J&J&J&J&J&J&J&J&J&J&J&J&J&J&J&J&J&J&J&J&J&J&J&J&J&J&J&J&J&J&J&J&J&J&J&J&J&J&J&J&J&J&J&J&J&J&J&J&J&J&J&J&J&J&J&J&J&J&J&J&J&J&J&J&J&J&J&J&J&J&J&J&J&J&J&J&J&J&J&J&J&J&J&J&J&J&J&J&J&J&J&J&J&J&J&J&J&J&J&J&J&J&J&J&J&J&J&J&J&J&J&J&J&J&J&J&J&J&J&J&J&J&J&J&J&J&J&J&J&J&J&J&J&J&J&J&J&J&J&J&J&J&J&J&J&J&J&J&J&J&J&J&J&J&J&J&J&J&J&J&J&J&J&J&J&J&J&J&J&J&J&J&J&J&J&J&J&J&J&J&J&J&J&J&J&J&J&J&J&J&J&J&J&J&J&J&J&J&J&J&J&J&J&J&J&J&J&J&J&J&J&J&J&J&J&J&J&J&J&J&J&J&J&J&J&J&J&J&J&J&J&J&J&J&J&J&J&J&J&J&J&J&J&J&J&J&J&J&J&J&J&J&J&J&J&J&J&J&J&J&J&J&J&J&J&J&J&J&J&J&J&J&J&J&J&J&J&J&J&J&J&J&J&J&J&J&J&J&J&J&J&J&J&J&J&J&J&J&J&J&J&J&J&J&J&J&J&J&J&J&J&J&J&J&J&J&J&J&J&J&J&J&J&J&J&J&J&J&J&J&J&J&J&J&J&J&J&J&J&J&J&J&J&J&J&J&J&J&J&J&J&J&J&J&J&J&J&J&J&J&J&J&J&J&J&J&J&J&J&J&J&J&J&J&J&J&J&J&J&J&J&J&J&J&J&J&J&J&J&J&J&J&J&J&J&J&J&J&J&J&J&J&J&J&J&J&J&J&J&J&J&J&J&J&J&J&J&J&J&J&J&J&J&J&J&J&J&J&J&J&J&J&J&J&J&J&J&J&J&J&J&J&J&J&J&J&J&J&J&J&J&J&J&J&J&J&J&J&J&J&J&J&J&J&J&J&J&J&J&J&J&J&J&J&J&J&J&J&J&J&J&J&J&J&J&J&J&J&J&J&J&J&J&J&J&J&J&J&J&J&J&J&J&J&J&J&J&J&J&J&J&J&J&J&J&J&J&J&J&J&J&J&J&J&J&J&J&J&J&J&J&J&J&J&J&J&J&J&J&J&J&J&J&J&J&J&J&J&J&J&J&J&J&J&J&J&J&J&J&J&J&J&J&J&J&J&J&J&J&J&J&J&J&J&J&J&J&J&J&J&J&J&J&J&J&J&J&J&J&J&J&J&J&J&J&J&J&J&J&J&J&J&J&J&J&J&J&J&J&J&J&J&J&J&J&J&J&J&J&J&J&J&J&J&J&J&J&J&J&J&J&J&J&J&J&J&J&J&J&J&J&J&J&J&J&J&J&J&J&J&J&J&J&J&J&J&J&J&J&J&J&J&J&J&J&J&J&J&J&J&J&J&J&J&J&J&J&J&J&J&J&J&J&J&J&J&J&J&J&J&J&J&J&J&J&J&J&J&J&J&J&J&J&J&J&J&J&J&J&J&J&J&J&J&J&J&J&J&J&J&J&J&J&J&J&J&J&J&J&J&J&J&J&J&J&J&J&J&J&J&J&J&J&J&J&J&J&J&JË≤:Ë≤:Ë≤:Ë≤:Ë≤:Ë≤:Ë≤:Ë≤:Ë≤:Ë≤:Ë≤:Ë≤:Ë≤:Ë≤:Ë≤:Ë≤:Ë≤:Ë≤:Ë≤:Ë≤:Ë≤:Ë≤:Ë≤:Ë≤:Ë≤:Ë≤:Ë≤:Ë≤:Ë≤:Ë≤:Ë≤:Ë≤:Ë≤:Ë≤:Ë≤:Ë≤:Ë≤:Ë≤:Ë≤:Ë≤:Ë≤:Ë≤:Ë≤:Ë≤:Ë≤:Ë≤:Ë≤:Ë≤:Ë≤:Ë≤:Ë≤:Ë≤:Ë≤:Ë≤:Ë≤:Ë≤:Ë≤:Ë≤:Ë≤:Ë≤:Ë≤:Ë≤:Ë≤:Ë≤:Ë≤:Ë≤:Ë≤:Ë≤:Ë≤:Ë≤:Ë≤:Ë≤:Ë≤:Ë≤:Ë≤:Ë≤:Ë≤:Ë≤:Ë≤:Ë≤:Ë≤:Ë≤:Ë≤:Ë≤:Ë≤:Ë≤:Ë≤:Ë≤:Ë≤:Ë≤:Ë≤:Ë≤:Ë≤:Ë≤:Ë≤:Ë≤:Ë≤:Ë≤:Ë≤:Ë≤:Ë≤:Ë≤:Ë≤:Ë≤:Ë≤:Ë≤:Ë≤:Ë≤:Ë≤:Ë≤:Ë≤:Ë≤:Ë≤:Ë≤:Ë≤:Ë≤:Ë≤:Ë≤:Ë≤:Ë≤:Ë≤:Ë≤:Ë≤:Ë≤:Ë≤:Ë≤:Ë≤:Ë≤:Ë≤:Ë≤:Ë≤:Ë≤:Ë≤:Ë≤:Ë≤:Ë≤:Ë≤:Ë≤:Ë≤:Ë≤:Ë≤:Ë≤:Ë≤:Ë≤:Ë≤:Ë≤:Ë≤:Ë≤:Ë≤:Ë≤:Ë≤:Ë≤:Ë≤:Ë≤:Ë≤:Ë≤:Ë≤:Ë≤:Ë≤:Ë≤:Ë≤:Ë≤:Ë≤:Ë≤:Ë≤:Ë≤:Ë≤:Ë≤:Ë≤:Ë≤:Ë≤:Ë≤:Ë≤:Ë≤:Ë≤:Ë≤:Ë≤:Ë≤:Ë≤:Ë≤:Ë≤:Ë≤:Ë≤:Ë≤:Ë≤:Ë≤:Ë≤:Ë≤:Ë≤:Ë≤:Ë≤:Ë≤:Ë≤:Ë≤:Ë≤:Ë≤:Ë≤:Ë≤:Ë≤:Ë≤:Ë≤:Ë≤:Ë≤:Ë≤:Ë≤:Ë≤:Ë≤:Ë≤:Ë≤:Ë≤:Ë≤:Ë≤:Ë≤:Ë≤:Ë≤:Ë≤:Ë≤:Ë≤:Ë≤:Ë≤:Ë≤:Ë≤:Ë≤:Ë≤:Ë≤:Ë≤:Ë≤:Ë≤:Ë≤:Ë≤:Ë≤:Ë≤:Ë≤:Ë≤:Ë≤:Ë≤:Ë≤:Ë≤:Ë≤:Ë≤:Ë≤:Ë≤:Ë≤:Ë≤:Ë≤:Ë≤:Ë≤:Ë≤:Ë≤:Ë≤:Ë≤:Ë≤:Ë≤:Ë≤:Ë≤:Ë≤:Ë≤:Ë≤:Ë≤:Ë≤:Ë≤:Ë≤:Ë≤:Ë≤:Ë≤:Ë≤:Ë≤:Ë≤:Ë≤:Ë≤:Ë≤:Ë≤:Ë≤:Ë≤:Ë≤:Ë≤:Ë≤:Ë≤:Ë≤:Ë≤:Ë≤:Ë≤:Ë≤:Ë≤:Ë≤:Ë≤:Ë≤:Ë≤:Ë≤:Ë≤:Ë≤:Ë≤:Ë≤:Ë≤:Ë≤:Ë≤:Ë≤:Ë≤:Ë≤:Ë≤:Ë≤:Ë≤:Ë≤:Ë≤:Ë≤:Ë≤:Ë≤:Ë≤:Ë≤:Ë≤:Ë≤:Ë≤:Ë≤:Ë≤:Ë≤:Ë≤:Ë≤:Ë≤:Ë≤:Ë≤:Ë≤:Ë≤:Ë≤:Ë≤:Ë≤:Ë≤:Ë≤:Ë≤:Ë≤:Ë≤:Ë≤:Ë≤:Ë≤:Ë≤:Ë≤:Ë≤:Ë≤:Ë≤:Ë≤:Ë≤:Ë≤:Ë≤:Ë≤:Ë≤:Ë≤:Ë≤:Ë≤:Ë≤:Ë≤:Ë≤:Ë≤:Ë≤:Ë≤:Ë≤:Ë≤:Ë≤:Ë≤:Ë≤:Ë≤:Ë≤:Ë≤:Ë≤:Ë≤:Ë≤:Ë≤:Ë≤:Ë≤:Ë≤:Ë≤:Ë≤:Ë≤:Ë≤:Ë≤:Ë≤:Ë≤:Ë≤:Ë≤:Ë≤:Ë≤:Ë≤:Ë≤:Ë≤:Ë≤:Ë≤:Ë≤:Ë≤:Ë≤:Ë≤:Ë≤:Ë≤:Ë≤:Ë≤:Ë≤:Ë≤:Ë≤:Ë≤:Ë≤:Ë≤:Ë≤:Ë≤:Ë≤:Ë≤:Ë≤:Ë≤:Ë≤:Ë≤:Ë≤:Ë≤:Ë≤:Ë≤:Ë≤:Ë≤:Ë≤:Ë≤:Ë≤:Ë≤:Ë≤:Ë≤:Ë≤:Ë≤:Ë≤:Ë≤:Ë≤:Ë≤:Ë≤:Ë≤:Ë≤:Ë≤:Ë≤:Ë≤:Ë≤:Ë≤:Ë≤:Ë≤:Ë≤:Ë≤:Ë≤:Ë≤:Ë≤:Ë≤:Ë≤:Ë≤:Ë≤:Ë≤:Ë≤:Ë≤:Ë≤:Ë≤:Ë≤:Ë≤:Ë≤:Ë≤:Ë≤:Ë≤:Ë≤:Ë≤:Ë≤:Ë≤:Ë≤:Ë≤:Ë≤:Ë≤:Ë≤:Ë≤:Ë≤:Ë≤:Ë≤:Ë≤:Ë≤:Ë≤:Ë≤:Ë≤:Ë≤:Ë≤:Ë≤:Ë≤:Ë≤:Ë≤:Ë≤:Ë≤:Ë≤:Ë≤:Ë≤:Ë≤:Ë≤:Ë≤:Ë≤:Ë≤:Ë≤:Ë≤:Ë≤:Ë≤:Ë≤:Ë≤:Ë≤:Ë≤:Ë≤:Ë≤:Ë≤:Ë≤:Ë≤:Ë≤:Ë≤:Ë≤:Ë≤:Ë≤:Ë≤:Ë≤:Ë≤:Ë≤:Ë≤:Ë≤:Ë≤:Ë≤:Ë≤:Ë≤:Ë≤:Ë≤:Ë≤:Ë≤:Ë≤:Ë≤:Ë≤:Ë≤:Ë≤:Ë≤:Ë≤:Ë≤:Ë≤:Ë≤:Ë≤:Ë≤:Ë≤:Ë≤:Ë≤:Ë≤:Ë≤:Ë≤:Ë≤:Ë≤:Ë≤:Ë≤:Ë≤:Ë≤:Ë≤:Ë≤:Ë≤:Ë≤:Ë≤:Ë≤:Ë≤:Ë≤:Ë≤:Ë≤:Ë≤:Ë≤:Ë≤:Ë≤:Ë≤:Ë≤:Ë≤:Ë≤:Ë≤:Ë≤:Ë≤:Ë≤:Ë≤:Ë≤:Ë≤:Ë≤:Ë≤:Ë≤:Ë≤:Ë≤:Ë≤:Ë≤:Ë≤:Ë≤:Ë≤:Ë≤:Ë≤:Ë≤:Ë≤:Ë≤:Ë≤:Ë≤:Ë≤:Ë≤:Ë≤:Ë≤:Ë≤:Ë≤:Ë≤:Ë≤:Ë≤:Ë≤:Ë≤:Ë≤:Ë≤:Ë≤:Ë≤:Ë≤:Ë≤:Ë≤:Ë≤:Ë≤:Ë≤:Ë≤:Ë≤:Ë≤:Ë≤:Ë≤:Ë≤:Ë≤:Ë≤:Ë≤:Ë≤:Ë≤:Ë≤:Ë≤:Ë≤:Ë≤:Ë≤:Ë≤:Ë≤:Ë≤:Ë≤:Ë≤:Ë≤:Ë≤:Ë≤:Ë≤:Ë≤:Ë≤:Ë≤:Ë≤:Ë≤:Ë≤:Ë≤:Ë≤:ÑåÑåÑåÑåÑåÑåÑåÑåÑåÑåÑåÑåÑåÑåÑåÑåÑåÑåÑåÑåÑåÑåÑåÑåÑåÑåÑåÑåÑåÑåÑåÑåÑåÑåÑåÑåÑåÑåÑåÑåÑåÑåÑåÑåÑåÑåÑåÑåÑåÑåÑåÑåÑåÑåÑåÑåÑåÑåÑåÑåÑåÑåÑåÑåÑåÑåÑåÑåÑåÑåÑåÑåÑåÑåÑåÑåÑåÑåÑåÑåÑåÑåÑåÑåÑåÑåÑåÑåÑåÑåÑåÑåÑåÑåÑåÑåÑåÑåÑåÑåÑåÑåÑåÑåÑåÑåÑåÑåÑåÑåÑåÑåÑåÑåÑåÑåÑåÑåÑåÑåÑåÑåÑåÑåÑåÑåÑåÑåÑåÑåÑåÑåÑåÑåÑåÑåÑåÑåÑåÑåÑåÑåÑåÑåÑåÑåÑåÑåÑåÑåÑåÑåÑåÑåÑåÑåÑåÑåÑåÑåÑåÑåÑåÑåÑåÑåÑåÑåÑåÑåÑåÑåÑåÑåÑåÑåÑåÑåÑåÑåÑåÑåÑåÑåÑåÑåÑåÑåÑåÑåÑåÑåÑåÑåÑåÑåÑåÑåÑåÑåÑåÑåÑåÑåÑåÑåÑåÑåÑåÑåÑåÑåÑåÑåÑåÑåÑåÑåÑåÑåÑåÑåÑåÑåÑåÑåÑåÑåÑåÑåÑåÑåÑåÑåÑåÑåÑåÑåÑåÑåÑåÑåÑåÑåÑåÑåÑåÑåÑåÑåÑåÑåÑåÑåÑåÑåÑåÑåÑåÑåÑåÑåÑåÑåÑåÑåÑåÑåÑåÑåÑåÑåÑåÑåÑåÑåÑåÑåÑåÑåÑåÑåÑåÑåÑåÑåÑåÑåÑåÑåÑåÑåÑåÑåÑåÑåÑåÑåÑåÑåÑåÑåÑåÑåÑåÑåÑåÑåÑåÑåÑåÑåÑåÑåÑåÑåÑåÑåÑåÑåÑåÑåÑåÑåÑåÑåÑåÑåÑåÑåÑåÑåÑåÑåÑåÑåÑåÑåÑåÑåÑåÑåÑåÑåÑåÑåÑåÑåÑåÑåÑåÑåÑåÑåÑåÑåÑåÑåÑåÑåÑåÑåÑåÑåÑåÑåÑåÑåÑåÑåÑåÑåÑåÑåÑåÑåÑåÑåÑåÑåÑåÑåÑåÑåÑåÑåÑåÑåÑåÑåÑåÑåÑåÑåÑåÑåÑåÑåÑåÑåÑåÑåÑåÑåÑåÑåÑåÑåÑåÑåÑåÑåÑåÑåÑåÑåÑåÑåÑåÑåÑåÑåÑåÑåÑåÑåÑåÑåÑåÑåÑåÑåÑåÑåÑåÑåÑåÑåÑåÑåÑåÑåÑåÑåÑåÑåÑåÑåÑåÑåÑåÑåÑåÑåÑåÑåÑåÑåÑåÑåÑåÑåÑåÑåÑåÑåÑåÑåÑåÑåÑåÑåÑåÑåÑåÑåÑåÑåÑåÑåÑåÑåÑåÑåÑåÑåÑåÑåÑåÑåÑåÑåÑåÑåÑåÑåÑåÑåÑåÑåÑåÑåÑåÑåÑåÑåÑåÑåÑåÑåÑåÑåÑåÑåÑåÑåÑåÑåÑåÑåÑåÑåÑåÑåÑåÑåÑåÑåÑåÑåÑåÑåÑåÑåÑåÑåÑåÑåÑåÑåÑåÑåÑåÑåÑåÑåÑåÑåÑåÑåÑåÑåÑåÑåÑåÑåÑåÑåÑåÑåÑåÑåÑåÑåÑåÑåÑåÑåÑåÑåÑåÑåÑåÑåÑåÑåÑåÑåÑåÑåÑåÑåÑåÑåÑåÑåÑåÑåÑåÑåÑåÑåÑåÑåÑåÑåÑåÑåÑåÑåÑåÑåÑåÑåÑåÑåÑåÑåÑåÑåÑåÑåÑåÑåÑåÑåÑåÑåÑåÑåÑåÑåÑåÑåÑåÑåÑåÑåÑåÑåÑåÑåÑåÑåÑåÑåÑåÑåÑåÑåÑåÑåÑåÑåÑåÑåÑåÑåÑåÑåÑåÑåÑåÑåÑåÑåÑåÑåÑåÑåÑåÑåÑåÑåÑåÑåÑåÑåÑåÑåÑåÑåÑåÑåÑåÑåÑåÑåÑåÑåÑåÑåÑåÑåÑåÑåÑåÑåÑåÑåÑåÑåÑåÑåÑåÑåÑåÑåÑåÑåÑåÑåÑåÑåÑåÑåÑåÑåÑåÑåÑåÑåÑåÑåÑåÑåÑåÑåÑåÑåÑåÑåÑåÑåÑåÑåÑåÑåÑåÑåÑåÑåÑåÑåÑåÑåÑåÑåÑåÑåÑåÑåÑåÑåÑåÑåÑåÑåÑåÑåÑåÑåÑåÑåÑåÑåÑåÑåÑåÑåÑåÑåÑåÑåÑåÑåÑåÑåÑåÑåÑåÑåÑåÑåÑåÑåÑåÑåÑåÑåÑåÑåÑåÑåÑåÑåÑåÑåÑåÑåÑåÑåÑåÑåÑåÑåÑåÑåÑåÑåÑåÑåÑåÑåÑåÑåÑåÑåÑåÑåÑåÑåÑåÑåÑåÑåÑåÑåÑåÑåÑåÑåÑåÑåÑåÑåÑåÑåÑåÑåÑåÑåÑåÑåÑåÑåÑåÑåÑåÑåÑåÑåÑåÑåÑåÑåÑåÑåÑåÑåÑåÑåÑåÑåÑåÑåÑåÑåÑåÑåÑåÑåÑåÑåÑåÑåÑåÑåÑåÑåÑåÑåÑåÑåÑåÑåÑåÑåÑåÑåÑåÑåÑåÑåÑåÑåÑåÑåÑåÑåÑåÑåÑåÑåÑåÑåÑåÑåÑåÑåÑåÑåÑåÑåÑåÑåÑåÑåÑåÑåÑåÑåÑåÑåÑåÑåÑåÑåÑåÑåÑåÑåÑåÑåÑåÑåÑåÑåÑåÑåÑåÑåÑåÑåÑåÑåÑåÑåÑåÑåÑåÑåÑåÑåÑåÑåÑåÑåÑåÑåÑåÑåÑåÑåÑåÑåÑåÑåÑåÑåÑåÑåÑåÑåÑåÑåÑåÑåÑåÑåÑåÑåÑåÑåÑåÑåÑåÑåÑåÑåÑåÑåÑåÑåÑåÑåÑåÑåÑåÑåÑåÑåÑåÑåÑåÑåÑåÑåÑåÑåÑåÑåÑåÑåÑåÑåÑåÑåÑåÑåÑåÑåÑåÑåÑåÑåÑåÑåÑåÑåÑåÑåÑåÑåÑåÑåÑåÑåÑåÑåÑåÑåÑåÑåÑåÑåÑåÑåÑåÑåÑåÑåÑåÑåÑåÑåÑåÑåÑåÑåÑåÑåÑåÑåÑåÑåÑåÑåÑåÑåÑåÑåÑåÑåÑåÑåÑåÑåÑåÑåÑåÑåÑåÑåÑåÑåÑåÑåÑåÑåÑåÑåÑåÑåÑåÑåÑåÑåÑåÑåÑåÑåÑåÑåÑåÑåÑåÑåÑåÑåÑåÑåÑåÑåÑåÑåÑåÑåÑåÑåÑåÑåÑåÑåÑåÑåÑåÑåÑåÑåÑåÑåÑåÑåÑåÑåÑåÑåÑåÑåÑåÑåÑåÑåÑåÑåÑåÑåÑåÑåÑåÑåÑåÑåÑåÑåÑåÑåÑåÑåÑåÑåÕ øw~â/?\&J&JC_as~àÑåÑåÑåÑåÑåÑåÑåÑåÑåÑåÑåÑåÑåÑåÑåÑåÑåÑåÑåÑåÑåÑåÑåÑåÑåÑåÑåÑåÑåÑåÑåÑåÑåÑåÑåÑåÑåÑåÑåÑåÑåÑåÑåÑåÑåÑåÑåÑåÑåÑåÑåÑåÑåÑåÑåÑåÑåÑåÑåÑåÑåÑåÑåÑåÑåÑåÑåÑåÑåÑåÑåÑåÑåÑåÑåÑåÑåÑåÑåÑåÑåÑåÑåÑåÑåÑåÑåÑåÑåÑåÑåÑåÑåÑåÑåÑåÑåÑåÑåÑåÑåÑåÑåÑåÑåÑåÑåÑåÑåÑåÑåÑåÑåÑåÑåÑåÑåÑåÑåÑå¯⁄¯⁄¯⁄∞±≠Zew&J&J,NIcm|ÑåÑåÑåÑåÑåÑåÑåÑåÑåÑåÑåÑåÑåÑåÑåÑåÑåÑåÑåÑåÑåÑåÑåÑåÑåÑåÑåÑåÑåÑåÑåÑåÑåÑåÑåÑåÑåÑåÑåÑåÑåÑåÑåÑåÑåÑåÑåÑåÑåÑåÑåÑåÑåÑåÑåÑåÑåÑåÑåÑåÑåÑåÑåÑåÑåÑåÑåÑåÑåÑåÑåÑåÑåÑåÑåÑåÑåÑåÑåÑåÑåÑåÑåÑåÑåÑåÑåÑåÑåÑåÑåÑåÑåÑåÑåÑåÑåÑåÑåÑåÑåÑåÑåÑåÑåÑåÑåÑåÑåÑåÑåÑåÑåÑåÑåÑåÑåÑå¯⁄¯⁄¯⁄¯⁄¯⁄€◊»Öãí/?\&J&J2R[o~àÑåÑåÑåÑåÑåÑåÑåÑåÑåÑåÑåÑåÑåÑåÑåÑåÑåÑåÑåÑåÑåÑåÑåÑåÑåÑåÑåÑåÑåÑåÑåÑåÑåÑåÑåÑåÑåÑåÑåÑåÑåÑåÑåÑåÑåÑåÑåÑåÑåÑåÑåÑåÑåÑåÑåÑåÑåÑåÑåÑåÑåÑåÑåÑåÑåÑåÑåÑåÑåÑåÑåÑåÑåÑåÑåÑåÑåÑåÑåÑåÑåÑåÑåÑåÑåÑåÑåÑåÑåÑåÑåÑåÑåÑåÑåÑåÑåÑåÑåÑåÑåÑåÑåÑåÑåÑåÑåÑåÑåÑåÑåÑåÑåÑåÑå¯⁄¯⁄¯⁄¯⁄¯⁄¯⁄¯⁄¯⁄∞±≠LYn&J&J&JIcrÄÑåÑåÑåÑåÑåÑåÑåÑåÑåÑåÑåÑåÑåÑåÑåÑåÑåÑåÑåÑåÑåÑåÑåÑåÑåÑåÑåÑåÑåÑåÑåÑåÑåÑåÑåÑåÑåÑåÑåÑåÑåÑåÑåÑåÑåÑåÑåÑåÑåÑåÑåÑåÑåÑåÑåÑåÑåÑåÑåÑåÑåÑåÑåÑåÑåÑåÑåÑåÑåÑåÑåÑåÑåÑåÑåÑåÑåÑåÑåÑåÑåÑåÑåÑåÑåÑåÑåÑåÑåÑåÑåÑåÑåÑåÑåÑåÑåÑåÑåÑåÑåÑåÑåÑåÑåÑåÑåÑåÑåÑåÑåÑåÑå¯⁄¯⁄¯⁄¯⁄¯⁄¯⁄¯⁄¯⁄¯⁄¯⁄€◊»hrÄ 3S&J&J8VasÑåÑåÑåÑåÑåÑåÑåÑåÑåÑåÑåÑåÑåÑåÑåÑåÑåÑåÑåÑåÑåÑåÑåÑåÑåÑåÑåÑåÑåÑåÑåÑåÑåÑåÑåÑåÑåÑåÑåÑåÑåÑåÑåÑåÑåÑåÑåÑåÑåÑåÑåÑåÑåÑåÑåÑåÑåÑåÑåÑåÑåÑåÑåÑåÑåÑåÑåÑåÑåÑåÑåÑåÑåÑåÑåÑåÑåÑåÑåÑåÑåÑåÑåÑåÑåÑåÑåÑåÑåÑåÑåÑåÑåÑåÑå!ááqòh≥ßO€Ø?Ë≤:Ë≤:Ë≤:Ë≤:Ë≤:Ë≤:≥ßOô°Y~õcIêxÑåÑå¯⁄¯⁄¯⁄¯⁄¯⁄¯⁄¯⁄¯⁄¯⁄¯⁄¯⁄¯⁄Í„—ìòõ/?\&J&J,NOgxÑÑåÑåÑåÑåÑåÑåÑåÑåÑåÑåÑåÑåÑåÑåÑåÑåÑåÑåÑåÑåÑåÑåÑåÑåÑåÑåÑåÑåÑåÑåÑåÑåÑåÑåÑåÑåÑåÑåÑåÑåÑåÑåÑåÑåÑåÑåÑåÑåÑåÑåÑåÑåÑåÑåÑåÑåÑåÑåÑåÑåÑåÑåÑåÑåÑåÑåÑåÑåÑåÑåÑåÑåÑåÑåÑåÑåÑåÑåÑåÑåÑåÑåÑåÑåÑåÑåÑåÑåÑåÑåÑå<ç}€Ø?Ë≤:Ë≤:Ë≤:Ë≤:Ë≤:Ë≤:Ë≤:Ë≤:Ë≤:Ë≤:Ë≤:Ë≤:Ë≤:Ë≤:¿©I¯⁄¯⁄¯⁄¯⁄¯⁄¯⁄¯⁄¯⁄¯⁄¯⁄¯⁄¯⁄¯⁄¯⁄¯⁄∞±≠LYn&J&J&JC_m|ÑåÑåÑåÑåÑåÑåÑåÑåÑåÑåÑåÑåÑåÑåÑåÑåÑåÑåÑåÑåÑåÑåÑåÑåÑåÑåÑåÑåÑåÑåÑåÑåÑåÑåÑåÑåÑåÑåÑåÑåÑåÑåÑåÑåÑåÑåÑåÑåÑåÑåÑåÑåÑåÑåÑåÑåÑåÑåÑåÑåÑåÑåÑåÑåÑåÑåÑåÑåÑåÑåÑåÑåÑåÑåÑåÑåÑåÑåÑåÑåÑåÑåÑåÑåÑåÑåÑåÑåÑåŒ¨DË≤:Ë≤:Ë≤:Ë≤:Ë≤:Ë≤:Ë≤:Ë≤:Ë≤:Ë≤:Ë≤:Ë≤:Ë≤:Ë≤:Ë≤:Ë≤:¯⁄¯⁄¯⁄¯⁄¯⁄¯⁄¯⁄¯⁄¯⁄¯⁄¯⁄¯⁄¯⁄¯⁄¯⁄¯⁄¯⁄Õ øhrÄ&J&J&J2Ras~àÑåÑåÑåÑåÑåÑåÑåÑåÑåÑåÑåÑåÑåÑåÑåÑåÑåÑåÑåÑåÑåÑåÑåÑåÑåÑåÑåÑåÑåÑåÑåÑåÑåÑåÑåÑåÑåÑåÑåÑåÑåÑåÑåÑåÑåÑåÑåÑåÑåÑåÑåÑåÑåÑåÑåÑåÑåÑåÑåÑåÑåÑåÑåÑåÑåÑåÑåÑåÑåÑåÑåÑåÑåÑåÑåÑåÑåÑåÑåÑåÑåÑåÑåÑåÑåÑåË≤:Ë≤:Ë≤:Ë≤:Ë≤:Ë≤:Ë≤:Ë≤:Ë≤:Ë≤:Ë≤:Ë≤:Ë≤:Ë≤:Ë≤:Ë≤:Ë≤:¯⁄¯⁄¯⁄¯⁄¯⁄¯⁄¯⁄¯⁄¯⁄¯⁄¯⁄¯⁄¯⁄¯⁄¯⁄¯⁄¯⁄¯⁄¯⁄€◊»Öãí 3S&J&J,NOgxÑÑåÑåÑåÑåÑåÑåÑåÑåÑåÑåÑåÑåÑåÑåÑåÑåÑåÑåÑåÑåÑåÑåÑåÑåÑåÑåÑåÑåÑåÑåÑåÑåÑåÑåÑåÑåÑåÑåÑåÑåÑåÑåÑåÑåÑåÑåÑåÑåÑåÑåÑåÑåÑåÑåÑåÑåÑåÑåÑåÑåÑåÑåÑåÑåÑåÑåÑåÑåÑåÑåÑåÑåÑåÑåÑåÑåÑåÑåÑåÑåÑåÑåÑåÑåŒ¨DË≤:Ë≤:Ë≤:Ë≤:Ë≤:Ë≤:Ë≤:Ë≤:Ë≤:Ë≤:Ë≤:Ë≤:Ë≤:Ë≤:Ë≤:Ë≤:¯⁄¯⁄¯⁄¯⁄¯⁄¯⁄¯⁄¯⁄¯⁄¯⁄¯⁄¯⁄¯⁄¯⁄¯⁄¯⁄¯⁄¯⁄¯⁄¯⁄¯⁄Í„—¢§§/?\&J&J&JIcm|ÑåÑåÑåÑåÑåÑåÑåÑåÑåÑåÑåÑåÑåÑåÑåÑåÑåÑåÑåÑåÑåÑåÑåÑåÑåÑåÑåÑåÑåÑåÑåÑåÑåÑåÑåÑåÑåÑåÑåÑåÑåÑåÑåÑåÑåÑåÑåÑåÑåÑåÑåÑåÑåÑåÑåÑåÑåÑåÑåÑåÑåÑåÑåÑåÑåÑåÑåÑåÑåÑåÑåÑåÑåÑåÑåÑåÑåÑåÑåÑåÑåÑåqòhË≤:Ë≤:Ë≤:Ë≤:Ë≤:Ë≤:Ë≤:Ë≤:Ë≤:Ë≤:Ë≤:Ë≤:Ë≤:Ë≤:Ë≤:Ë≤:¯⁄¯⁄¯⁄¯⁄¯⁄¯⁄¯⁄¯⁄¯⁄¯⁄¯⁄¯⁄¯⁄¯⁄¯⁄¯⁄¯⁄¯⁄¯⁄¯⁄¯⁄¯⁄¯⁄¯⁄∞±≠LYn&J&J&J8VasÑåÑåÑåÑåÑåÑåÑåÑåÑåÑåÑåÑåÑåÑåÑåÑåÑåÑåÑåÑåÑåÑåÑåÑåÑåÑåÑåÑåÑåÑåÑåÑåÑåÑåÑåÑåÑåÑåÑåÑåÑåÑåÑåÑåÑåÑåÑåÑåÑåÑåÑåÑåÑåÑåÑåÑåÑåÑåÑåÑåÑåÑåÑåÑåÑåÑåÑåÑåÑåÑåÑåÑåÑåÑåÑåÑåÑåÑåÑåÑåÑåô°YË≤:Ë≤:Ë≤:Ë≤:Ë≤:Ë≤:Ë≤:Ë≤:Ë≤:Ë≤:Ë≤:Ë≤:Ë≤:Ë≤:Ë≤:¯⁄¯⁄¯⁄¯⁄¯⁄¯⁄¯⁄¯⁄¯⁄¯⁄¯⁄¯⁄¯⁄¯⁄¯⁄¯⁄¯⁄¯⁄¯⁄¯⁄¯⁄¯⁄¯⁄¯⁄¯⁄¯⁄øæ∂hrÄ&J&J&J2RUk~àÑåÑåÑåÑåÑåÑåÑåÑåÑåÑåÑåÑåÑåÑåÑåÑåÑåÑåÑåÑåÑåÑåÑåÑåÑåÑåÑåÑåÑåÑåÑåÑåÑåÑåÑåÑåÑåÑåÑåÑåÑåÑåÑåÑåÑåÑåÑåÑåÑåÑåÑåÑåÑåÑåÑåÑåÑåÑåÑåÑåÑåÑåÑåÑåÑåÑåÑåÑåÑåÑåÑåÑåÑåÑåÑåÑåÑåÑåÑåãû^Ë≤:Ë≤:Ë≤:Ë≤:Ë≤:Ë≤:Ë≤:Ë≤:Ë≤:Ë≤:Ë≤:Ë≤:Ë≤:Ë≤:¯⁄¯⁄¯⁄¯⁄¯⁄¯⁄¯⁄¯⁄¯⁄¯⁄¯⁄¯⁄¯⁄¯⁄¯⁄¯⁄¯⁄¯⁄¯⁄¯⁄¯⁄¯⁄¯⁄¯⁄¯⁄¯⁄¯⁄¯⁄€◊»hrÄ&J&J&J,NOgxÑÑåÑåÑåÑåÑåÑåÑåÑåÑåÑåÑåÑåÑåÑåÑåÑåÑåÑåÑåÑåÑåÑåÑåÑåÑåÑåÑåÑåÑåÑåÑåÑåÑåÑåÑåÑåÑåÑåÑåÑåÑåÑåÑåÑåÑåÑåÑåÑåÑåÑåÑåÑåÑåÑåÑåÑåÑåÑåÑåÑåÑåÑåÑåÑåÑåÑåÑåÑåÑåÑåÑåÑåÑåÑåÑåÑåÑåÑåVír€Ø?Ë≤:Ë≤:Ë≤:Ë≤:Ë≤:Ë≤:Ë≤:Ë≤:Ë≤:Ë≤:Ë≤:Ë≤:¯⁄¯⁄¯⁄¯⁄¯⁄¯⁄¯⁄¯⁄¯⁄¯⁄¯⁄¯⁄¯⁄¯⁄¯⁄¯⁄¯⁄¯⁄¯⁄¯⁄¯⁄¯⁄¯⁄¯⁄¯⁄¯⁄¯⁄¯⁄¯⁄¯⁄Í„—Öãí 3S&J&J&JIcm|ÑåÑåÑåÑåÑåÑåÑåÑåÑåÑåÑåÑåÑåÑåÑåÑåÑåÑåÑåÑåÑåÑåÑåÑåÑåÑåÑåÑåÑåÑåÑåÑåÑåÑåÑåÑåÑåÑåÑåÑåÑåÑåÑåÑåÑåÑåÑåÑåÑåÑåÑåÑåÑåÑåÑåÑåÑåÑåÑåÑåÑåÑåÑåÑåÑåÑåÑåÑåÑåÑåÑåÑåÑåÑåÑåÑåÑå!áá~õcË≤:Ë≤:Ë≤:Ë≤:Ë≤:Ë≤:Ë≤:Ë≤:Ë≤:Ë≤:Ë≤:¯⁄¯⁄¯⁄¯⁄¯⁄¯⁄¯⁄¯⁄¯⁄¯⁄¯⁄¯⁄¯⁄¯⁄¯⁄¯⁄¯⁄¯⁄¯⁄¯⁄¯⁄¯⁄¯⁄¯⁄¯⁄¯⁄¯⁄¯⁄¯⁄¯⁄¯⁄¯⁄Í„—Öãí 3S&J&J&J>[m|ÑåÑåÑåÑåÑåÑåÑåÑåÑåÑåÑåÑåÑåÑåÑåÑåÑåÑåÑåÑåÑåÑåÑåÑåÑåÑåÑåÑåÑåÑåÑåÑåÑåÑåÑåÑåÑåÑåÑåÑåÑåÑåÑåÑåÑåÑåÑåÑåÑåÑåÑåÑåÑåÑåÑåÑåÑåÑåÑåÑåÑåÑåÑåÑåÑåÑåÑåÑåÑåÑåÑåÑåÑåÑåÑåÑåÑå/äÇô°Y€Ø?Ë≤:Ë≤:Ë≤:Ë≤:Ë≤:Ë≤:Ë≤:Ë≤:Â¨ô¯⁄¯⁄¯⁄¯⁄¯⁄¯⁄¯⁄¯⁄¯⁄¯⁄¯⁄¯⁄¯⁄¯⁄¯⁄¯⁄¯⁄¯⁄¯⁄¯⁄¯⁄¯⁄¯⁄¯⁄¯⁄¯⁄¯⁄¯⁄¯⁄¯⁄¯⁄¯⁄¯⁄Í„—¢§§/?\&J&J&J2RasÑåÑåÑåÑåÑåÑåÑåÑåÑåÑåÑåÑåÑåÑåÑåÑåÑåÑåÑåÑåÑåÑåÑåÑåÑåÑåÑåÑåÑåÑåÑåÑåÑåÑåÑåÑåÑåÑåÑåÑåÑåÑåÑåÑåÑåÑåÑåÑåÑåÑåÑåÑåÑåÑåÑåÑåÑåÑåÑåÑåÑåÑåÑåÑåÑåÑåÑåÑåÑåÑåÑåÑåÑåÑåÑåÑåÑå!ááqòh¿©IË≤:Ë≤:Ë≤:Ë≤:Ë≤:Ë≤:ƒ:,—hXÎ√Ø¯⁄¯⁄¯⁄¯⁄¯⁄¯⁄¯⁄¯⁄¯⁄¯⁄¯⁄¯⁄¯⁄¯⁄¯⁄¯⁄¯⁄¯⁄¯⁄¯⁄¯⁄¯⁄¯⁄¯⁄¯⁄¯⁄¯⁄¯⁄¯⁄¯⁄¯⁄¯⁄¯⁄¯⁄¢§§/?\&J&J&J2RasÑåÑåÑåÑåÑåÑåÑåÑåÑåÑåÑåÑåÑåÑåÑåÑåÑåÑåÑåÑåÑåÑåÑåÑåÑåÑåÑåÑåÑåÑåÑåÑåÑåÑåÑåÑåÑåÑåÑåÑåÑåÑåÑåÑåÑåÑåÑåÑåÑåÑåÑåÑåÑåÑåÑåÑåÑåÑåÑåÑåÑåÑåÑåÑåÑåÑåÑåÑåÑåÑåÑåÑåÑåÑåÑåÑåÑåÑå<ç}ãû^¿©IË≤:Ë≤:Ë≤:ƒ:,ƒ:,ƒ:,—hXÎ√Ø¯⁄¯⁄¯⁄¯⁄¯⁄¯⁄¯⁄¯⁄¯⁄¯⁄¯⁄¯⁄¯⁄¯⁄¯⁄¯⁄¯⁄¯⁄¯⁄¯⁄¯⁄¯⁄¯⁄¯⁄¯⁄¯⁄¯⁄¯⁄¯⁄¯⁄¯⁄¯⁄¯⁄¯⁄¢§§/?\&J&J&J2RUk~àÑåÑåÑåÑåÑåÑåÑåÑåÑåÑåÑåÑåÑåÑåÑåÑåÑåÑåÑåÑåÑåÑåÑåÑåÑåÑåÑåÑåÑåÑåÑåÑåÑåÑåÑåÑåÑåÑåÑåÑåÑåÑåÑåÑåÑåÑåÑåÑåÑåÑåÑåÑåÑåÑåÑåÑåÑåÑåÑåÑåÑåÑåÑåÑåÑåÑåÑåÑåÑåÑåÑåÑåÑåÑåÑåÑåÑåÑå/äÇdïmô°Yƒ:,ƒ:,ƒ:,ƒ:,ƒ:,ÿ~mÚŸƒ¯⁄¯⁄¯⁄¯⁄¯⁄¯⁄¯⁄¯⁄¯⁄¯⁄¯⁄¯⁄¯⁄¯⁄¯⁄¯⁄¯⁄¯⁄¯⁄¯⁄¯⁄¯⁄¯⁄¯⁄¯⁄¯⁄¯⁄¯⁄¯⁄¯⁄¯⁄¯⁄¯⁄¯⁄¢§§/?\&J&J&J,NUk~àÑåÑåÑåÑåÑåÑåÑåÑåÑåÑåÑåÑåÑåÑåÑåÑåÑåÑåÑåÑåÑåÑåÑåÑåÑåÑåÑåÑåÑåÑåÑåÑåÑåÑåÑåÑåÑåÑåÑåÑåÑåÑåÑåÑåÑåÑåÑåÑåÑåÑåÑåÑåÑåÑåÑåÑåÑåÑåÑåÑåÑåÑåÑåÑåÑåÑåÑåÑåÑåÑåÑåÑåÑåÑåÑåÑåÑåÑåÑåƒ:,ƒ:,ƒ:,ƒ:,ƒ:,ƒ:,ƒ:,ÿ~mÚŸƒ¯⁄¯⁄¯⁄¯⁄¯⁄¯⁄¯⁄¯⁄¯⁄¯⁄¯⁄¯⁄¯⁄¯⁄¯⁄¯⁄¯⁄¯⁄¯⁄¯⁄¯⁄¯⁄¯⁄¯⁄¯⁄¯⁄¯⁄¯⁄¯⁄¯⁄¯⁄¯⁄¯⁄¯⁄¢§§/?\&J&J&J,NUk~àÑåÑåÑåÑåÑåÑåÑåÑåÑåÑåÑåÑåÑåÑåÑåÑåÑåÑåÑåÑåÑåÑåÑåÑåÑåÑåÑåÑåÑåÑåÑåÑåÑåÑåÑåÑåÑåÑåÑåÑåÑåÑåÑåÑåÑåÑåÑåÑåÑåÑåÑåÑåÑåÑåÑåÑåÑåÑåÑåÑåÑåÑåÑåÑåÑåÑåÑåÑåÑåÑåÑåÑåÑåÑåÑåÑåÑåƒ:,ƒ:,ƒ:,ƒ:,ƒ:,ƒ:,ƒ:,ƒ:,ƒ:,ÿ~mıÂœ¯⁄¯⁄¯⁄¯⁄¯⁄¯⁄¯⁄¯⁄¯⁄¯⁄¯⁄¯⁄¯⁄¯⁄¯⁄¯⁄¯⁄¯⁄¯⁄¯⁄¯⁄¯⁄¯⁄¯⁄¯⁄¯⁄¯⁄¯⁄¯⁄¯⁄¯⁄¯⁄¯⁄¯⁄Öãí 3S&J&J&J,NUk~àÑåÑåÑåÑåÑåÑåÑåÑåÑåÑåÑåÑåÑåÑåÑåÑåÑåÑåÑåÑåÑåÑåÑåÑåÑåÑåÑåÑåÑåÑåÑåÑåÑåÑåÑåÑåÑåÑåÑåÑåÑåÑåÑåÑåÑåÑåÑåÑåÑåÑåÑåÑåÑåÑåÑåÑåÑåÑåÑåÑåÑåÑåÑåÑåÑåÑåÑåÑåÑåÑåÑåÑåÑåÑåÑåƒ:,ƒ:,ƒ:,ƒ:,ƒ:,ƒ:,ƒ:,ƒ:,ƒ:,ƒ:,«E7ﬁïÉıÂœ¯⁄¯⁄¯⁄¯⁄¯⁄¯⁄¯⁄¯⁄¯⁄¯⁄¯⁄¯⁄¯⁄¯⁄¯⁄¯⁄¯⁄¯⁄¯⁄¯⁄¯⁄¯⁄¯⁄¯⁄¯⁄¯⁄¯⁄¯⁄¯⁄¯⁄¯⁄¯⁄¯⁄Í„—Öãí 3S&J&J&J,NUk~àÑåÑåÑåÑåÑåÑåÑåÑåÑåÑåÑåÑåÑåÑåÑåÑåÑåÑåÑåÑåÑåÑåÑåÑåÑåÑåÑåÑåÑåÑåÑåÑåÑåÑåÑåÑåÑåÑåÑåÑåÑåÑåÑåÑåÑåÑåÑåÑåÑåÑåÑåÑåÑåÑåÑåÑåÑåÑåÑåÑåÑåÑåÑåÑåÑåÑåÑåÑåÑåÑåÑåÑåÑåƒ:,ƒ:,ƒ:,ƒ:,ƒ:,ƒ:,ƒ:,ƒ:,ƒ:,ƒ:,ƒ:,ƒ:,«E7ﬁïÉ¯⁄¯⁄¯⁄¯⁄¯⁄¯⁄¯⁄¯⁄¯⁄¯⁄¯⁄¯⁄¯⁄¯⁄¯⁄¯⁄¯⁄¯⁄¯⁄¯⁄¯⁄¯⁄¯⁄¯⁄¯⁄¯⁄¯⁄¯⁄¯⁄¯⁄¯⁄¯⁄¯⁄¯⁄€◊»hrÄ&J&J&J&J2RasÑåÑåÑåÑåÑåÑåÑåÑåÑåÑåÑåÑåÑåÑåÑåÑåÑåÑåÑåÑåÑåÑåÑåÑåÑåÑåÑåÑåÑåÑåÑåÑåÑåÑåÑåÑåÑåÑåÑåÑåÑåÑåÑåÑåÑåÑåÑåÑåÑåÑåÑåÑåÑåÑåÑåÑåÑåÑåÑåÑåÑåÑåÑåÑåÑåÑåÑåÑåÑåÑåÑåÑåƒ:,ƒ:,ƒ:,ƒ:,ƒ:,ƒ:,ƒ:,ƒ:,ƒ:,ƒ:,ƒ:,ƒ:,ƒ:,ƒ:,ÀQBÂ¨ô¯⁄¯⁄¯⁄¯⁄¯⁄¯⁄¯⁄¯⁄¯⁄¯⁄¯⁄¯⁄¯⁄¯⁄¯⁄¯⁄¯⁄¯⁄¯⁄¯⁄¯⁄¯⁄¯⁄¯⁄¯⁄¯⁄¯⁄¯⁄¯⁄¯⁄¯⁄¯⁄¯⁄¯⁄Õ øLYn&J&J&J&J2RgwÑåÑåÑåÑåÑåÑåÑåÑåÑåÑåÑåÑåÑåÑåÑåÑåÑåÑåÑåÑåÑåÑåÑåÑåÑåÑåÑåÑåÑåÑåÑåÑåÑåÑåÑåÑåÑåÑåÑåÑåÑåÑåÑåÑåÑåÑåÑåÑåÑåÑåÑåÑåÑåÑåÑåÑåÑåÑåÑåÑåÑåÑåÑåÑåÑåÑåÑåÑåÑåÑåƒ:,ƒ:,ƒ:,ƒ:,ƒ:,ƒ:,ƒ:,ƒ:,ƒ:,ƒ:,ƒ:,ƒ:,ƒ:,ƒ:,ƒ:,ƒ:,ÀQBÎ√Ø¯⁄¯⁄¯⁄¯⁄¯⁄¯⁄¯⁄¯⁄¯⁄¯⁄¯⁄¯⁄¯⁄¯⁄¯⁄¯⁄¯⁄¯⁄¯⁄¯⁄¯⁄¯⁄¯⁄¯⁄¯⁄¯⁄¯⁄¯⁄¯⁄¯⁄¯⁄¯⁄¯⁄¯⁄∞±≠/?\&J&J&J&J>[m|ÑåÑåÑåÑåÑåÑåÑåÑåÑåÑåÑåÑåÑåÑåÑåÑåÑåÑåÑåÑåÑåÑåÑåÑåÑåÑåÑåÑåÑåÑåÑåÑåÑåÑåÑåÑåÑåÑåÑåÑåÑåÑåÑåÑåÑåÑåÑåÑåÑåÑåÑåÑåÑåÑåÑåÑåÑåÑåÑåÑåÑåÑåÑåÑåÑåÑåÑåÑåƒ:,ƒ:,ƒ:,ƒ:,ƒ:,ƒ:,ƒ:,ƒ:,ƒ:,ƒ:,ƒ:,ƒ:,ƒ:,ƒ:,ƒ:,ƒ:,ƒ:,ƒ:,—hXÚŸƒ¯⁄¯⁄¯⁄¯⁄¯⁄¯⁄¯⁄¯⁄¯⁄¯⁄¯⁄¯⁄¯⁄¯⁄¯⁄¯⁄¯⁄¯⁄¯⁄¯⁄¯⁄¯⁄¯⁄¯⁄¯⁄¯⁄¯⁄¯⁄¯⁄¯⁄¯⁄¯⁄¯⁄Í„—Öãí&J&J&J&J&JIcxÑÑåÑåÑåÑåÑåÑåÑåÑåÑåÑåÑåÑåÑåÑåÑåÑåÑåÑåÑåÑåÑåÑåÑåÑåÑåÑåÑåÑåÑåÑåÑåÑåÑåÑåÑåÑåÑåÑåÑåÑåÑåÑåÑåÑåÑåÑåÑåÑåÑåÑåÑåÑåÑåÑåÑåÑåÑåÑåÑåÑåÑåÑåÑåÑåÑåÑåƒ:,ƒ:,ƒ:,ƒ:,ƒ:,ƒ:,ƒ:,ƒ:,ƒ:,ƒ:,ƒ:,ƒ:,ƒ:,ƒ:,ƒ:,ƒ:,ƒ:,ƒ:,ƒ:,ƒ:,€äxıÂœ¯⁄¯⁄¯⁄¯⁄¯⁄¯⁄¯⁄¯⁄¯⁄¯⁄¯⁄¯⁄¯⁄¯⁄¯⁄¯⁄¯⁄¯⁄¯⁄¯⁄¯⁄¯⁄¯⁄¯⁄¯⁄¯⁄¯⁄¯⁄¯⁄¯⁄¯⁄¯⁄¯⁄€◊»LYn&J&J&J&J,NUkÑåÑåÑåÑåÑåÑåÑåÑåÑåÑåÑåÑåÑåÑåÑåÑåÑåÑåÑåÑåÑåÑåÑåÑåÑåÑåÑåÑåÑåÑåÑåÑåÑåÑåÑåÑåÑåÑåÑåÑåÑåÑåÑåÑåÑåÑåÑåÑåÑåÑåÑåÑåÑåÑåÑåÑåÑåÑåÑåÑåÑåÑåÑåÑåÑåƒ:,ƒ:,ƒ:,ƒ:,ƒ:,ƒ:,ƒ:,ƒ:,ƒ:,ƒ:,ƒ:,ƒ:,ƒ:,ƒ:,ƒ:,ƒ:,ƒ:,ƒ:,ƒ:,ƒ:,ƒ:,«E7Â¨ô¯⁄¯⁄¯⁄¯⁄¯⁄¯⁄¯⁄¯⁄¯⁄¯⁄¯⁄¯⁄¯⁄¯⁄¯⁄¯⁄¯⁄¯⁄¯⁄¯⁄¯⁄¯⁄¯⁄¯⁄¯⁄¯⁄¯⁄¯⁄¯⁄¯⁄¯⁄¯⁄¯⁄¯⁄¢§§ 3S&J&J&J&J2Rm|ÑåÑåÑåÑåÑåÑåÑåÑåÑåÑåÑåÑåÑåÑåÑåÑåÑåÑåÑåÑåÑåÑåÑåÑåÑåÑåÑåÑåÑåÑåÑåÑåÑåÑåÑåÑåÑåÑåÑåÑåÑåÑåÑåÑåÑåÑåÑåÑåÑåÑåÑåÑåÑåÑåÑåÑåÑåÑåÑåÑåÑåÑåÑåƒ:,ƒ:,ƒ:,ƒ:,ƒ:,ƒ:,ƒ:,ƒ:,ƒ:,ƒ:,ƒ:,ƒ:,ƒ:,ƒ:,ƒ:,ƒ:,ƒ:,ƒ:,ƒ:,ƒ:,ƒ:,ƒ:,ƒ:,—hXÓŒπ¯⁄¯⁄¯⁄¯⁄¯⁄¯⁄¯⁄¯⁄¯⁄¯⁄¯⁄¯⁄¯⁄¯⁄¯⁄¯⁄¯⁄¯⁄¯⁄¯⁄¯⁄¯⁄¯⁄¯⁄¯⁄¯⁄¯⁄¯⁄¯⁄¯⁄¯⁄¯⁄¯⁄Í„—Zew&J&J&J&J&JIc~àÑåÑåÑåÑåÑåÑåÑåÑåÑåÑåÑåÑåÑåÑåÑåÑåÑåÑåÑåÑåÑåÑåÑåÑåÑåÑåÑåÑåÑåÑåÑåÑåÑåÑåÑåÑåÑåÑåÑåÑåÑåÑåÑåÑåÑåÑåÑåÑåÑåÑåÑåÑåÑåÑåÑåÑåÑåÑåÑåÑåÑåƒ:,ƒ:,ƒ:,ƒ:,ƒ:,ƒ:,ƒ:,ƒ:,ƒ:,ƒ:,ƒ:,ƒ:,ƒ:,ƒ:,ƒ:,ƒ:,ƒ:,ƒ:,ƒ:,ƒ:,ƒ:,ƒ:,ƒ:,ƒ:,ƒ:,ﬁïÉ¯⁄¯⁄¯⁄¯⁄¯⁄¯⁄¯⁄¯⁄¯⁄¯⁄¯⁄¯⁄¯⁄¯⁄¯⁄¯⁄¯⁄¯⁄¯⁄¯⁄¯⁄¯⁄¯⁄¯⁄¯⁄¯⁄¯⁄¯⁄¯⁄¯⁄¯⁄¯⁄¯⁄¯⁄¢§§ 3S&J&J&J&J,NgwÑåÑåÑåÑåÑåÑåÑåÑåÑåÑåÑåÑåÑåÑåÑåÑåÑåÑåÑåÑåÑåÑåÑåÑåÑåÑåÑåÑåÑåÑåÑåÑåÑåÑåÑåÑåÑåÑåÑåÑåÑåÑåÑåÑåÑåÑåÑåÑåÑåÑåÑåÑåÑåÑåÑåÑåÑåÑåÑåÑåƒ:,ƒ:,ƒ:,ƒ:,ƒ:,ƒ:,ƒ:,ƒ:,ƒ:,ƒ:,ƒ:,ƒ:,ƒ:,ƒ:,ƒ:,ƒ:,ƒ:,ƒ:,ƒ:,ƒ:,ƒ:,ƒ:,ƒ:,ƒ:,ƒ:,ƒ:,Œ\MÓŒπ¯⁄¯⁄¯⁄¯⁄¯⁄¯⁄¯⁄¯⁄¯⁄¯⁄¯⁄¯⁄¯⁄¯⁄¯⁄¯⁄¯⁄¯⁄¯⁄¯⁄¯⁄¯⁄¯⁄¯⁄¯⁄¯⁄¯⁄¯⁄¯⁄¯⁄¯⁄¯⁄¯⁄€◊»=Le&J&J&J&J&JC_~àÑåÑåÑåÑåÑåÑåÑåÑåÑåÑåÑåÑåÑåÑåÑåÑåÑåÑåÑåÑåÑåÑåÑåÑåÑåÑåÑåÑåÑåÑåÑåÑåÑåÑåÑåÑåÑåÑåÑåÑåÑåÑåÑåÑåÑåÑåÑåÑåÑåÑåÑåÑåÑåÑåÑåÑåÑåÑåƒ:,ƒ:,ƒ:,ƒ:,ƒ:,ƒ:,ƒ:,ƒ:,ƒ:,ƒ:,ƒ:,ƒ:,ƒ:,ƒ:,ƒ:,ƒ:,ƒ:,ƒ:,ƒ:,ƒ:,ƒ:,ƒ:,ƒ:,ƒ:,ƒ:,ƒ:,ƒ:,«E7·†é¯⁄¯⁄¯⁄¯⁄¯⁄¯⁄¯⁄¯⁄¯⁄¯⁄¯⁄¯⁄¯⁄¯⁄¯⁄¯⁄¯⁄¯⁄¯⁄¯⁄¯⁄¯⁄¯⁄¯⁄¯⁄¯⁄¯⁄¯⁄¯⁄¯⁄¯⁄¯⁄¯⁄¯⁄w~â&J&J&J&J&J,Nm|ÑåÑåÑåÑåÑåÑåÑåÑåÑåÑåÑåÑåÑåÑåÑåÑåÑåÑåÑåÑåÑåÑåÑåÑåÑåÑåÑåÑåÑåÑåÑåÑåÑåÑåÑåÑåÑåÑåÑåÑåÑåÑåÑåÑåÑåÑåÑåÑåÑåÑåÑåÑåÑåÑåÑåÑåÑåƒ:,ƒ:,ƒ:,ƒ:,ƒ:,ƒ:,ƒ:,ƒ:,ƒ:,ƒ:,ƒ:,ƒ:,ƒ:,ƒ:,ƒ:,ƒ:,ƒ:,ƒ:,ƒ:,ƒ:,ƒ:,ƒ:,ƒ:,ƒ:,ƒ:,ƒ:,ƒ:,ƒ:,ƒ:,ÿ~mıÂœ¯⁄¯⁄¯⁄¯⁄¯⁄¯⁄¯⁄¯⁄¯⁄¯⁄¯⁄¯⁄¯⁄¯⁄¯⁄¯⁄¯⁄¯⁄¯⁄¯⁄¯⁄¯⁄¯⁄¯⁄¯⁄¯⁄¯⁄¯⁄¯⁄¯⁄¯⁄¯⁄¯⁄¢§§ 3S&J&J&J&J&JUkÑåÑåÑåÑåÑåÑåÑåÑåÑåÑåÑåÑåÑåÑåÑåÑåÑåÑåÑåÑåÑåÑåÑåÑåÑåÑåÑåÑåÑåÑåÑåÑåÑåÑåÑåÑåÑåÑåÑåÑåÑåÑåÑåÑåÑåÑåÑåÑåÑåÑåÑåÑåÑåÑåÑåÑåƒ:,ƒ:,ƒ:,ƒ:,ƒ:,ƒ:,ƒ:,ƒ:,ƒ:,ƒ:,ƒ:,ƒ:,ƒ:,ƒ:,ƒ:,ƒ:,ƒ:,ƒ:,ƒ:,ƒ:,ƒ:,ƒ:,ƒ:,ƒ:,ƒ:,ƒ:,ƒ:,ƒ:,ƒ:,ƒ:,Œ\MıÂœ¯⁄¯⁄¯⁄¯⁄¯⁄¯⁄¯⁄¯⁄¯⁄¯⁄¯⁄¯⁄¯⁄¯⁄¯⁄¯⁄¯⁄¯⁄¯⁄¯⁄¯⁄¯⁄¯⁄¯⁄¯⁄¯⁄¯⁄¯⁄¯⁄¯⁄¯⁄¯⁄¯⁄Õ ø 3S&J&J&J&J&J>[~àÑåÑåÑåÑåÑåÑåÑåÑåÑåÑåÑåÑåÑåÑåÑåÑåÑåÑåÑåÑåÑåÑåÑåÑåÑåÑåÑåÑåÑåÑåÑåÑåÑåÑåÑåÑåÑåÑåÑåÑåÑåÑåÑåÑåÑåÑåÑåÑåÑåÑåÑåÑåÑåÑåƒ:,ƒ:,ƒ:,ƒ:,ƒ:,ƒ:,ƒ:,ƒ:,ƒ:,ƒ:,ƒ:,ƒ:,ƒ:,ƒ:,ƒ:,ƒ:,ƒ:,ƒ:,ƒ:,ƒ:,ƒ:,ƒ:,ƒ:,ƒ:,ƒ:,ƒ:,ƒ:,ƒ:,ƒ:,ƒ:,ƒ:,«E7ÓŒπ¯⁄¯⁄¯⁄¯⁄¯⁄¯⁄¯⁄¯⁄¯⁄¯⁄¯⁄¯⁄¯⁄¯⁄¯⁄¯⁄¯⁄¯⁄¯⁄¯⁄¯⁄¯⁄¯⁄¯⁄¯⁄¯⁄¯⁄¯⁄¯⁄¯⁄¯⁄¯⁄¯⁄€◊»=Le&J&J&J&J&J2RrÄÑåÑåÑåÑåÑåÑåÑåÑåÑåÑåÑåÑåÑåÑåÑåÑåÑåÑåÑåÑåÑåÑåÑåÑåÑåÑåÑåÑåÑåÑåÑåÑåÑåÑåÑåÑåÑåÑåÑåÑåÑåÑåÑåÑåÑåÑåÑåÑåÑåÑåÑåÑåÑåƒ:,ƒ:,ƒ:,ƒ:,ƒ:,ƒ:,ƒ:,ƒ:,ƒ:,ƒ:,ƒ:,ƒ:,ƒ:,ƒ:,ƒ:,ƒ:,ƒ:,ƒ:,ƒ:,ƒ:,ƒ:,ƒ:,ƒ:,ƒ:,ƒ:,ƒ:,ƒ:,ƒ:,ƒ:,ƒ:,ƒ:,ƒ:,«E7ÓŒπ¯⁄¯⁄¯⁄¯⁄¯⁄¯⁄¯⁄¯⁄¯⁄¯⁄¯⁄¯⁄¯⁄¯⁄¯⁄¯⁄¯⁄¯⁄¯⁄¯⁄¯⁄¯⁄¯⁄¯⁄¯⁄¯⁄¯⁄¯⁄¯⁄¯⁄¯⁄¯⁄¯⁄Í„—=Le&J&J&J&J&J,Nm|ÑåÑåÑåÑåÑåÑåÑåÑåÑåÑåÑåÑåÑåÑåÑåÑåÑåÑåÑåÑåÑåÑåÑåÑåÑåÑåÑåÑåÑåÑåÑåÑåÑåÑåÑåÑåÑåÑåÑåÑåÑåÑåÑåÑåÑåÑåÑåÑåÑåÑåÑåÑåƒ:,ƒ:,ƒ:,ƒ:,ƒ:,ƒ:,ƒ:,ƒ:,ƒ:,ƒ:,ƒ:,ƒ:,ƒ:,ƒ:,ƒ:,ƒ:,ƒ:,ƒ:,ƒ:,ƒ:,ƒ:,ƒ:,ƒ:,ƒ:,ƒ:,ƒ:,ƒ:,ƒ:,ƒ:,ƒ:,ƒ:,ƒ:,ƒ:,«E7ıÂœ¯⁄¯⁄¯⁄¯⁄¯⁄¯⁄¯⁄¯⁄¯⁄¯⁄¯⁄¯⁄¯⁄¯⁄¯⁄¯⁄¯⁄¯⁄¯⁄¯⁄¯⁄¯⁄¯⁄¯⁄¯⁄¯⁄¯⁄¯⁄¯⁄¯⁄¯⁄¯⁄¯⁄Í„—=Le&J&J&J&J&J&JasÑåÑåÑåÑåÑåÑåÑåÑåÑåÑåÑåÑåÑåÑåÑåÑåÑåÑåÑåÑåÑåÑåÑåÑåÑåÑåÑåÑåÑåÑåÑåÑåÑåÑåÑåÑåÑåÑåÑåÑåÑåÑåÑåÑåÑåÑåÑåÑåÑåÑåÑåƒ:,ƒ:,ƒ:,ƒ:,ƒ:,ƒ:,ƒ:,ƒ:,ƒ:,ƒ:,ƒ:,ƒ:,ƒ:,ƒ:,ƒ:,ƒ:,ƒ:,ƒ:,ƒ:,ƒ:,ƒ:,ƒ:,ƒ:,ƒ:,ƒ:,ƒ:,ƒ:,ƒ:,ƒ:,ƒ:,ƒ:,ƒ:,ƒ:,ƒ:,Œ\M¯⁄¯⁄¯⁄¯⁄¯⁄¯⁄¯⁄¯⁄¯⁄¯⁄¯⁄¯⁄¯⁄¯⁄¯⁄¯⁄¯⁄¯⁄¯⁄¯⁄¯⁄¯⁄¯⁄¯⁄¯⁄¯⁄¯⁄¯⁄¯⁄¯⁄¯⁄¯⁄¯⁄¯⁄Í„— 3S&J&J&J&J&J&JasÑåÑåÑåÑåÑåÑåÑåÑåÑåÑåÑåÑåÑåÑåÑåÑåÑåÑåÑåÑåÑåÑåÑåÑåÑåÑåÑåÑåÑåÑåÑåÑåÑåÑåÑåÑåÑåÑåÑåÑåÑåÑåÑåÑåÑåÑåÑåÑåÑåÑåƒ:,ƒ:,ƒ:,ƒ:,ƒ:,ƒ:,ƒ:,ƒ:,ƒ:,ƒ:,ƒ:,ƒ:,ƒ:,ƒ:,ƒ:,ƒ:,ƒ:,ƒ:,ƒ:,ƒ:,ƒ:,ƒ:,ƒ:,ƒ:,ƒ:,ƒ:,ƒ:,ƒ:,ƒ:,ƒ:,ƒ:,ƒ:,ƒ:,ƒ:,ƒ:,ﬁïÉ¯⁄¯⁄¯⁄¯⁄¯⁄¯⁄¯⁄¯⁄¯⁄¯⁄¯⁄¯⁄¯⁄¯⁄¯⁄¯⁄¯⁄¯⁄¯⁄¯⁄¯⁄¯⁄¯⁄¯⁄¯⁄¯⁄¯⁄¯⁄¯⁄¯⁄¯⁄¯⁄¯⁄¯⁄Õ ø 3S&J&J&J&J&J&JasÑåÑåÑåÑåÑåÑåÑåÑåÑåÑåÑåÑåÑåÑåÑåÑåÑåÑåÑåÑåÑåÑåÑåÑåÑåÑåÑåÑåÑåÑåÑåÑåÑåÑåÑåÑåÑåÑåÑåÑåÑåÑåÑåÑåÑåÑåÑåÑåÑåƒ:,ƒ:,ƒ:,ƒ:,ƒ:,ƒ:,ƒ:,ƒ:,ƒ:,ƒ:,ƒ:,ƒ:,ƒ:,ƒ:,ƒ:,ƒ:,ƒ:,ƒ:,ƒ:,ƒ:,ƒ:,ƒ:,ƒ:,ƒ:,ƒ:,ƒ:,ƒ:,ƒ:,ƒ:,ƒ:,ƒ:,ƒ:,ƒ:,ƒ:,ƒ:,ƒ:,ÚŸƒ¯⁄¯⁄¯⁄¯⁄¯⁄¯⁄¯⁄¯⁄¯⁄¯⁄¯⁄¯⁄¯⁄¯⁄¯⁄¯⁄¯⁄¯⁄¯⁄¯⁄¯⁄¯⁄¯⁄¯⁄¯⁄¯⁄¯⁄¯⁄¯⁄¯⁄¯⁄¯⁄¯⁄¯⁄¢§§&J&J&J&J&J&J,NrÄÑåÑåÑåÑåÑåÑåÑåÑåÑåÑåÑåÑåÑåÑåÑåÑåÑåÑåÑåÑåÑåÑåÑåÑåÑåÑåÑåÑåÑåÑåÑåÑåÑåÑåÑåÑåÑåÑåÑåÑåÑåÑåÑåÑåÑåÑåÑåÑåƒ:,ƒ:,ƒ:,ƒ:,ƒ:,ƒ:,ƒ:,ƒ:,ƒ:,ƒ:,ƒ:,ƒ:,ƒ:,ƒ:,ƒ:,ƒ:,ƒ:,ƒ:,ƒ:,ƒ:,ƒ:,ƒ:,ƒ:,ƒ:,ƒ:,ƒ:,ƒ:,ƒ:,ƒ:,ƒ:,ƒ:,ƒ:,ƒ:,ƒ:,ƒ:,ƒ:,ÿ~m¯⁄¯⁄¯⁄¯⁄¯⁄¯⁄¯⁄¯⁄¯⁄¯⁄¯⁄¯⁄¯⁄¯⁄¯⁄¯⁄¯⁄¯⁄¯⁄¯⁄¯⁄¯⁄¯⁄¯⁄¯⁄¯⁄¯⁄¯⁄¯⁄¯⁄¯⁄¯⁄¯⁄¯⁄¯⁄Zew&J&J&J&J&J&J,N~àÑåÑåÑåÑåÑåÑåÑåÑåÑåÑåÑåÑåÑåÑåÑåÑåÑåÑåÑåÑåÑåÑåÑåÑåÑåÑåÑåÑåÑåÑåÑåÑåÑåÑåÑåÑåÑåÑåÑåÑåÑåÑåÑåÑåÑåÑåÑåƒ:,ƒ:,ƒ:,ƒ:,ƒ:,ƒ:,ƒ:,ƒ:,ƒ:,ƒ:,ƒ:,ƒ:,ƒ:,ƒ:,ƒ:,ƒ:,ƒ:,ƒ:,ƒ:,ƒ:,ƒ:,ƒ:,ƒ:,ƒ:,ƒ:,ƒ:,ƒ:,ƒ:,ƒ:,ƒ:,ƒ:,ƒ:,ƒ:,ƒ:,ƒ:,ƒ:,«E7¯⁄¯⁄¯⁄¯⁄¯⁄¯⁄¯⁄¯⁄¯⁄¯⁄¯⁄¯⁄¯⁄¯⁄¯⁄¯⁄¯⁄¯⁄¯⁄¯⁄¯⁄¯⁄¯⁄¯⁄¯⁄¯⁄¯⁄¯⁄¯⁄¯⁄¯⁄¯⁄¯⁄¯⁄¯⁄€◊» 3S&J&J&J&J&J&J>[ÑåÑåÑåÑåÑåÑåÑåÑåÑåÑåÑåÑåÑåÑåÑåÑåÑåÑåÑåÑåÑåÑåÑåÑåÑåÑåÑåÑåÑåÑåÑåÑåÑåÑåÑåÑåÑåÑåÑåÑåÑåÑåÑåÑåÑåÑåÑåƒ:,ƒ:,ƒ:,ƒ:,ƒ:,ƒ:,ƒ:,ƒ:,ƒ:,ƒ:,ƒ:,ƒ:,ƒ:,ƒ:,ƒ:,ƒ:,ƒ:,ƒ:,ƒ:,ƒ:,ƒ:,ƒ:,ƒ:,ƒ:,ƒ:,ƒ:,ƒ:,ƒ:,ƒ:,ƒ:,ƒ:,ƒ:,ƒ:,ƒ:,ƒ:,ƒ:,ƒ:,ÓŒπ¯⁄¯⁄¯⁄¯⁄¯⁄¯⁄¯⁄¯⁄¯⁄¯⁄¯⁄¯⁄¯⁄¯⁄¯⁄¯⁄¯⁄¯⁄¯⁄¯⁄¯⁄¯⁄¯⁄¯⁄¯⁄¯⁄¯⁄¯⁄¯⁄¯⁄¯⁄¯⁄¯⁄¯⁄¯⁄Öãí&J&J&J&J&J&J&JasÑåÑåÑåÑåÑåÑåÑåÑåÑåÑåÑåÑåÑåÑåÑåÑåÑåÑåÑåÑåÑåÑåÑåÑåÑåÑåÑåÑåÑåÑåÑåÑåÑåÑåÑåÑåÑåÑåÑåÑåÑåÑåÑåÑåÑåÑåƒ:,ƒ:,ƒ:,ƒ:,ƒ:,ƒ:,ƒ:,ƒ:,ƒ:,ƒ:,ƒ:,ƒ:,ƒ:,ƒ:,ƒ:,ƒ:,ƒ:,ƒ:,ƒ:,ƒ:,ƒ:,ƒ:,ƒ:,ƒ:,ƒ:,ƒ:,ƒ:,ƒ:,ƒ:,ƒ:,ƒ:,ƒ:,ƒ:,ƒ:,ƒ:,ƒ:,ƒ:,Î√Ø¯⁄¯⁄¯⁄¯⁄¯⁄¯⁄¯⁄¯⁄¯⁄¯⁄¯⁄¯⁄¯⁄¯⁄¯⁄¯⁄¯⁄¯⁄¯⁄¯⁄¯⁄¯⁄¯⁄¯⁄¯⁄¯⁄¯⁄¯⁄¯⁄¯⁄¯⁄¯⁄¯⁄¯⁄¯⁄€◊»&J&J&J&J&J&J&J,N~àÑåÑåÑåÑåÑåÑåÑåÑåÑåÑåÑåÑåÑåÑåÑåÑåÑåÑåÑåÑåÑåÑåÑåÑåÑåÑåÑåÑåÑåÑåÑåÑåÑåÑåÑåÑåÑåÑåÑåÑåÑåÑåÑåÑåÑåƒ:,ƒ:,ƒ:,ƒ:,ƒ:,ƒ:,ƒ:,ƒ:,ƒ:,ƒ:,ƒ:,ƒ:,ƒ:,ƒ:,ƒ:,ƒ:,ƒ:,ƒ:,ƒ:,ƒ:,ƒ:,ƒ:,ƒ:,ƒ:,ƒ:,ƒ:,ƒ:,ƒ:,ƒ:,ƒ:,ƒ:,ƒ:,ƒ:,ƒ:,ƒ:,ƒ:,ƒ:,Î√Ø¯⁄¯⁄¯⁄¯⁄¯⁄¯⁄¯⁄¯⁄¯⁄¯⁄¯⁄¯⁄¯⁄¯⁄¯⁄¯⁄¯⁄¯⁄¯⁄¯⁄¯⁄¯⁄¯⁄¯⁄¯⁄¯⁄¯⁄¯⁄¯⁄¯⁄¯⁄¯⁄¯⁄¯⁄¯⁄¯⁄Zew&J&J&J&J&J&J&JUkÑåÑåÑåÑåÑåÑåÑåÑåÑåÑåÑåÑåÑåÑåÑåÑåÑåÑåÑåÑåÑåÑåÑåÑåÑåÑåÑåÑåÑåÑåÑåÑåÑåÑåÑåÑåÑåÑåÑåÑåÑåÑåÑåÑåÑåƒ:,ƒ:,ƒ:,ƒ:,ƒ:,ƒ:,ƒ:,ƒ:,ƒ:,ƒ:,ƒ:,ƒ:,ƒ:,ƒ:,ƒ:,ƒ:,ƒ:,ƒ:,ƒ:,ƒ:,ƒ:,ƒ:,ƒ:,ƒ:,ƒ:,ƒ:,ƒ:,ƒ:,ƒ:,ƒ:,ƒ:,ƒ:,ƒ:,ƒ:,ƒ:,ƒ:,ƒ:,ÓŒπ¯⁄¯⁄¯⁄¯⁄¯⁄¯⁄¯⁄¯⁄¯⁄¯⁄¯⁄¯⁄¯⁄¯⁄¯⁄¯⁄¯⁄¯⁄¯⁄¯⁄¯⁄¯⁄¯⁄¯⁄¯⁄¯⁄¯⁄¯⁄¯⁄¯⁄¯⁄¯⁄¯⁄¯⁄¯⁄¯⁄ìòõ&J&J&J&J&J&J&J2RÑåÑåÑåÑåÑåÑåÑåÑåÑåÑåÑåÑåÑåÑåÑåÑåÑåÑåÑåÑåÑåÑåÑåÑåÑåÑåÑåÑåÑåÑåÑåÑåÑåÑåÑåÑåÑåÑåÑåÑåÑåÑåÑåÑåÑåƒ:,ƒ:,ƒ:,ƒ:,ƒ:,ƒ:,ƒ:,ƒ:,ƒ:,ƒ:,ƒ:,ƒ:,ƒ:,ƒ:,ƒ:,ƒ:,ƒ:,ƒ:,ƒ:,ƒ:,ƒ:,ƒ:,ƒ:,ƒ:,ƒ:,ƒ:,ƒ:,ƒ:,ƒ:,ƒ:,ƒ:,ƒ:,ƒ:,ƒ:,ƒ:,ƒ:,«E7¯⁄¯⁄¯⁄¯⁄¯⁄¯⁄¯⁄¯⁄¯⁄¯⁄¯⁄¯⁄¯⁄¯⁄¯⁄¯⁄¯⁄¯⁄¯⁄¯⁄¯⁄¯⁄¯⁄¯⁄¯⁄¯⁄¯⁄¯⁄¯⁄¯⁄¯⁄¯⁄¯⁄¯⁄¯⁄¯⁄¯⁄øæ∂&J&J&J&J&J&J&J&JrÄÑåÑåÑåÑåÑåÑåÑåÑåÑåÑåÑåÑåÑåÑåÑåÑåÑåÑåÑåÑåÑåÑåÑåÑåÑåÑåÑåÑåÑåÑåÑåÑåÑåÑåÑåÑåÑåÑåÑåÑåÑåÑåÑåÑåƒ:,ƒ:,ƒ:,ƒ:,ƒ:,ƒ:,ƒ:,ƒ:,ƒ:,ƒ:,ƒ:,ƒ:,ƒ:,ƒ:,ƒ:,ƒ:,ƒ:,ƒ:,ƒ:,ƒ:,ƒ:,ƒ:,ƒ:,ƒ:,ƒ:,ƒ:,ƒ:,ƒ:,ƒ:,ƒ:,ƒ:,ƒ:,ƒ:,ƒ:,ƒ:,ƒ:,€äx¯⁄¯⁄¯⁄¯⁄¯⁄¯⁄¯⁄¯⁄¯⁄¯⁄¯⁄¯⁄¯⁄¯⁄¯⁄¯⁄¯⁄¯⁄¯⁄¯⁄¯⁄¯⁄¯⁄¯⁄¯⁄¯⁄¯⁄¯⁄¯⁄¯⁄¯⁄¯⁄¯⁄¯⁄¯⁄¯⁄¯⁄€◊»&J&J&J&J&J&J&J&JUkÑåÑåÑåÑåÑåÑåÑåÑåÑåÑåÑåÑåÑåÑåÑåÑåÑåÑåÑåÑåÑåÑåÑåÑåÑåÑåÑåÑåÑåÑåÑåÑåÑåÑåÑåÑåÑåÑåÑåÑåÑåÑåÑåÑåƒ:,ƒ:,ƒ:,ƒ:,ƒ:,ƒ:,ƒ:,ƒ:,ƒ:,ƒ:,ƒ:,ƒ:,ƒ:,ƒ:,ƒ:,ƒ:,ƒ:,ƒ:,ƒ:,ƒ:,ƒ:,ƒ:,ƒ:,ƒ:,ƒ:,ƒ:,ƒ:,ƒ:,ƒ:,ƒ:,ƒ:,ƒ:,ƒ:,ƒ:,ƒ:,«E7ÚŸƒ¯⁄¯⁄¯⁄¯⁄¯⁄¯⁄¯⁄¯⁄¯⁄¯⁄¯⁄¯⁄¯⁄¯⁄¯⁄¯⁄¯⁄¯⁄¯⁄¯⁄¯⁄¯⁄¯⁄¯⁄¯⁄¯⁄¯⁄¯⁄¯⁄¯⁄¯⁄¯⁄¯⁄¯⁄¯⁄¯⁄¯⁄¯⁄&J&J&J&J&J&J&J&JC_ÑåÑåÑåÑåÑåÑåÑåÑåÑåÑåÑåÑåÑåÑåÑåÑåÑåÑåÑåÑåÑåÑåÑåÑåÑåÑåÑåÑåÑåÑåÑåÑåÑåÑåÑåÑåÑåÑåÑåÑåÑåÑåÑåÑåƒ:,ƒ:,ƒ:,ƒ:,ƒ:,ƒ:,ƒ:,ƒ:,ƒ:,ƒ:,ƒ:,ƒ:,ƒ:,ƒ:,ƒ:,ƒ:,ƒ:,ƒ:,ƒ:,ƒ:,ƒ:,ƒ:,ƒ:,ƒ:,ƒ:,ƒ:,ƒ:,ƒ:,ƒ:,ƒ:,ƒ:,ƒ:,ƒ:,ƒ:,ƒ:,ﬁïÉ¯⁄¯⁄¯⁄¯⁄¯⁄¯⁄¯⁄¯⁄¯⁄¯⁄¯⁄¯⁄¯⁄¯⁄¯⁄¯⁄¯⁄¯⁄¯⁄¯⁄¯⁄¯⁄¯⁄¯⁄¯⁄¯⁄¯⁄¯⁄¯⁄¯⁄¯⁄¯⁄¯⁄¯⁄¯⁄¯⁄¯⁄¯⁄øæ∂&J&J&J&J&J&J&J&J>[ÑåÑåÑåÑåÑåÑåÑåÑåÑåÑåÑåÑåÑåÑåÑåÑåÑåÑåÑåÑåÑåÑåÑåÑåÑåÑåÑåÑåÑåÑåÑåÑåÑåÑåÑåÑåÑåÑåÑåÑåÑåÑåÑåÑåƒ:,ƒ:,ƒ:,ƒ:,ƒ:,ƒ:,ƒ:,ƒ:,ƒ:,ƒ:,ƒ:,ƒ:,ƒ:,ƒ:,ƒ:,ƒ:,ƒ:,ƒ:,ƒ:,ƒ:,ƒ:,ƒ:,ƒ:,ƒ:,ƒ:,ƒ:,ƒ:,ƒ:,ƒ:,ƒ:,ƒ:,ƒ:,ƒ:,ƒ:,—hX¯⁄¯⁄¯⁄¯⁄¯⁄¯⁄¯⁄¯⁄¯⁄¯⁄¯⁄¯⁄¯⁄¯⁄¯⁄¯⁄¯⁄¯⁄¯⁄¯⁄¯⁄¯⁄¯⁄¯⁄¯⁄¯⁄¯⁄¯⁄¯⁄¯⁄¯⁄¯⁄¯⁄¯⁄¯⁄¯⁄¯⁄¯⁄¯⁄∞±≠&J&J&J&J&J&J&J&J>[ÑåÑåÑåÑåÑåÑåÑåÑåÑåÑåÑåÑåÑåÑåÑåÑåÑåÑåÑåÑåÑåÑåÑåÑåÑåÑåÑåÑåÑåÑåÑåÑåÑåÑåÑåÑåÑåÑåÑåÑåÑåÑåÑåÑåƒ:,ƒ:,ƒ:,ƒ:,ƒ:,ƒ:,ƒ:,ƒ:,ƒ:,ƒ:,ƒ:,ƒ:,ƒ:,ƒ:,ƒ:,ƒ:,ƒ:,ƒ:,ƒ:,ƒ:,ƒ:,ƒ:,ƒ:,ƒ:,ƒ:,ƒ:,ƒ:,ƒ:,ƒ:,ƒ:,ƒ:,ƒ:,ƒ:,Œ\MıÂœ¯⁄¯⁄¯⁄¯⁄¯⁄¯⁄¯⁄¯⁄¯⁄¯⁄¯⁄¯⁄¯⁄¯⁄¯⁄¯⁄¯⁄¯⁄¯⁄¯⁄¯⁄¯⁄¯⁄¯⁄¯⁄¯⁄¯⁄¯⁄¯⁄¯⁄¯⁄¯⁄¯⁄¯⁄¯⁄¯⁄¯⁄¯⁄¯⁄w~â&J&J&J&J&J&J&J&J>[ÑåÑåÑåÑåÑåÑåÑåÑåÑåÑåÑåÑåÑåÑåÑåÑåÑåÑåÑåÑåÑåÑåÑåÑåÑåÑåÑåÑåÑåÑåÑåÑåÑåÑåÑåÑåÑåÑåÑåÑåÑåÑåÑåÑåƒ:,ƒ:,ƒ:,ƒ:,ƒ:,ƒ:,ƒ:,ƒ:,ƒ:,ƒ:,ƒ:,ƒ:,ƒ:,ƒ:,ƒ:,ƒ:,ƒ:,ƒ:,ƒ:,ƒ:,ƒ:,ƒ:,ƒ:,ƒ:,ƒ:,ƒ:,ƒ:,ƒ:,ƒ:,ƒ:,ƒ:,ƒ:,Œ\MıÂœ¯⁄¯⁄¯⁄¯⁄¯⁄¯⁄¯⁄¯⁄¯⁄¯⁄¯⁄¯⁄¯⁄¯⁄¯⁄¯⁄¯⁄¯⁄¯⁄¯⁄¯⁄¯⁄¯⁄¯⁄¯⁄¯⁄¯⁄¯⁄¯⁄¯⁄¯⁄¯⁄¯⁄¯⁄¯⁄¯⁄¯⁄¯⁄¯⁄¯⁄/?\&J&J&J&J&J&J&J&JUkÑåÑåÑåÑåÑåÑåÑåÑåÑåÑåÑåÑåÑåÑåÑåÑåÑåÑåÑåÑåÑåÑåÑåÑåÑåÑåÑåÑåÑåÑåÑåÑåÑåÑåÑåÑåÑåÑåÑåÑåÑåÑåÑåÑåƒ:,ƒ:,ƒ:,ƒ:,ƒ:,ƒ:,ƒ:,ƒ:,ƒ:,ƒ:,ƒ:,ƒ:,ƒ:,ƒ:,ƒ:,ƒ:,ƒ:,ƒ:,ƒ:,ƒ:,ƒ:,ƒ:,ƒ:,ƒ:,ƒ:,ƒ:,ƒ:,ƒ:,ƒ:,ƒ:,ƒ:,Œ\MıÂœ¯⁄¯⁄¯⁄¯⁄¯⁄¯⁄¯⁄¯⁄¯⁄¯⁄¯⁄¯⁄¯⁄¯⁄¯⁄¯⁄¯⁄¯⁄¯⁄¯⁄¯⁄¯⁄¯⁄¯⁄¯⁄¯⁄¯⁄¯⁄¯⁄¯⁄¯⁄¯⁄¯⁄¯⁄¯⁄¯⁄¯⁄¯⁄¯⁄¯⁄¢§§&J&J&J&J&J&J&J&J&JgwÑåÑåÑåÑåÑåÑåÑåÑåÑåÑåÑåÑåÑåÑåÑåÑåÑåÑåÑåÑåÑåÑåÑåÑåÑåÑåÑåÑåÑåÑåÑåÑåÑåÑåÑåÑåÑåÑåÑåÑåÑåÑåÑåÑåƒ:,ƒ:,ƒ:,ƒ:,ƒ:,ƒ:,ƒ:,ƒ:,ƒ:,ƒ:,ƒ:,ƒ:,ƒ:,ƒ:,ƒ:,ƒ:,ƒ:,ƒ:,ƒ:,ƒ:,ƒ:,ƒ:,ƒ:,ƒ:,ƒ:,ƒ:,ƒ:,ƒ:,ƒ:,ƒ:,ÿ~mıÂœ¯⁄¯⁄¯⁄¯⁄¯⁄¯⁄¯⁄¯⁄¯⁄¯⁄¯⁄¯⁄¯⁄¯⁄¯⁄¯⁄¯⁄¯⁄¯⁄¯⁄¯⁄¯⁄¯⁄¯⁄¯⁄¯⁄¯⁄¯⁄¯⁄¯⁄¯⁄¯⁄¯⁄¯⁄¯⁄¯⁄¯⁄¯⁄¯⁄¯⁄¯⁄/?\&J&J&J&J&J&J&J&J,NÑåÑåÑåÑåÑåÑåÑåÑåÑåÑåÑåÑåÑåÑåÑåÑåÑåÑåÑåÑåÑåÑåÑåÑåÑåÑåÑåÑåÑåÑåÑåÑåÑåÑåÑåÑåÑåÑåÑåÑåÑåÑåÑåÑåÑåƒ:,ƒ:,ƒ:,ƒ:,ƒ:,ƒ:,ƒ:,ƒ:,ƒ:,ƒ:,ƒ:,ƒ:,ƒ:,ƒ:,ƒ:,ƒ:,ƒ:,ƒ:,ƒ:,ƒ:,ƒ:,ƒ:,ƒ:,ƒ:,ƒ:,ƒ:,ƒ:,ƒ:,ƒ:,·†é¯⁄¯⁄¯⁄¯⁄¯⁄¯⁄¯⁄¯⁄¯⁄¯⁄¯⁄¯⁄¯⁄¯⁄¯⁄¯⁄¯⁄¯⁄¯⁄¯⁄¯⁄¯⁄¯⁄¯⁄¯⁄¯⁄¯⁄¯⁄¯⁄¯⁄¯⁄¯⁄¯⁄¯⁄¯⁄¯⁄¯⁄¯⁄¯⁄¯⁄¯⁄¯⁄Öãí&J&J&J&J&J&J&J&J&JUkÑåÑåÑåÑåÑåÑåÑåÑåÑåÑåÑåÑåÑåÑåÑåÑåÑåÑåÑåÑåÑåÑåÑåÑåÑåÑåÑåÑåÑåÑåÑåÑåÑåÑåÑåÑåÑåÑåÑåÑåÑåÑåÑåÑåÑåƒ:,ƒ:,ƒ:,ƒ:,ƒ:,ƒ:,ƒ:,ƒ:,ƒ:,ƒ:,ƒ:,ƒ:,ƒ:,ƒ:,ƒ:,ƒ:,ƒ:,ƒ:,ƒ:,ƒ:,ƒ:,ƒ:,ƒ:,ƒ:,ƒ:,ƒ:,ƒ:,Œ\MÓŒπ¯⁄¯⁄¯⁄¯⁄¯⁄¯⁄¯⁄¯⁄¯⁄¯⁄¯⁄¯⁄¯⁄¯⁄¯⁄¯⁄¯⁄¯⁄¯⁄¯⁄¯⁄¯⁄¯⁄¯⁄¯⁄¯⁄¯⁄¯⁄¯⁄¯⁄¯⁄¯⁄¯⁄¯⁄¯⁄¯⁄¯⁄¯⁄¯⁄¯⁄¯⁄¯⁄øæ∂&J&J&J&J&J&J&J&J&J,N~àÑåÑåÑåÑåÑåÑåÑåÑåÑåÑåÑåÑåÑåÑåÑåÑåÑåÑåÑåÑåÑåÑåÑåÑåÑåÑåÑåÑåÑåÑåÑåÑåÑåÑåÑåÑåÑåÑåÑåÑåÑåÑåÑåÑåÑåƒ:,ƒ:,ƒ:,ƒ:,ƒ:,ƒ:,ƒ:,ƒ:,ƒ:,ƒ:,ƒ:,ƒ:,ƒ:,ƒ:,ƒ:,ƒ:,ƒ:,ƒ:,ƒ:,ƒ:,ƒ:,ƒ:,ƒ:,ƒ:,ƒ:,ƒ:,ﬁïÉ¯⁄¯⁄¯⁄¯⁄¯⁄¯⁄¯⁄¯⁄¯⁄¯⁄¯⁄¯⁄¯⁄¯⁄¯⁄¯⁄¯⁄¯⁄¯⁄¯⁄¯⁄¯⁄¯⁄¯⁄¯⁄¯⁄¯⁄¯⁄¯⁄¯⁄¯⁄¯⁄¯⁄¯⁄¯⁄¯⁄¯⁄¯⁄¯⁄¯⁄¯⁄¯⁄¯⁄Õ ø 3S&J&J&J&J&J&J&J&J&J[oÑåÑåÑåÑåÑåÑåÑåÑåÑåÑåÑåÑåÑåÑåÑåÑåÑåÑåÑåÑåÑåÑåÑåÑåÑåÑåÑåÑåÑåÑåÑåÑåÑåÑåÑåÑåÑåÑåÑåÑåÑåÑåÑåÑåÑåÑåƒ:,ƒ:,ƒ:,ƒ:,ƒ:,ƒ:,ƒ:,ƒ:,ƒ:,ƒ:,ƒ:,ƒ:,ƒ:,ƒ:,ƒ:,ƒ:,ƒ:,ƒ:,ƒ:,ƒ:,ƒ:,ƒ:,ƒ:,ƒ:,Œ\MÓŒπ¯⁄¯⁄¯⁄¯⁄¯⁄¯⁄¯⁄¯⁄¯⁄¯⁄¯⁄¯⁄¯⁄¯⁄¯⁄¯⁄¯⁄¯⁄¯⁄¯⁄¯⁄¯⁄¯⁄¯⁄¯⁄¯⁄¯⁄¯⁄¯⁄¯⁄¯⁄¯⁄¯⁄¯⁄¯⁄¯⁄¯⁄¯⁄¯⁄¯⁄¯⁄¯⁄¯⁄Í„—=Le&J&J&J&J&J&J&J&J&JC_ÑåÑåÑåÑåÑåÑåÑåÑåÑåÑåÑåÑåÑåÑåÑåÑåÑåÑåÑåÑåÑåÑåÑåÑåÑåÑåÑåÑåÑåÑåÑåÑåÑåÑåÑåÑåÑåÑåÑåÑåÑåÑåÑåÑåÑåÑåÑåƒ:,ƒ:,ƒ:,ƒ:,ƒ:,ƒ:,ƒ:,ƒ:,ƒ:,ƒ:,ƒ:,ƒ:,ƒ:,ƒ:,ƒ:,ƒ:,ƒ:,ƒ:,ƒ:,ƒ:,ƒ:,ƒ:,«E7Â¨ô¯⁄¯⁄¯⁄¯⁄¯⁄¯⁄¯⁄¯⁄¯⁄¯⁄¯⁄¯⁄¯⁄¯⁄¯⁄¯⁄¯⁄¯⁄¯⁄¯⁄¯⁄¯⁄¯⁄¯⁄¯⁄¯⁄¯⁄¯⁄¯⁄¯⁄¯⁄¯⁄¯⁄¯⁄¯⁄¯⁄¯⁄¯⁄¯⁄¯⁄¯⁄¯⁄¯⁄¯⁄Õ ø=Le&J&J&J&J&J&J&J&J&J8V~àÑåÑåÑåÑåÑåÑåÑåÑåÑåÑåÑåÑåÑåÑåÑåÑåÑåÑåÑåÑåÑåÑåÑåÑåÑåÑåÑåÑåÑåÑåÑåÑåÑåÑåÑåÑåÑåÑåÑåÑåÑåÑåÑåÑåÑåÑåÑåƒ:,ƒ:,ƒ:,ƒ:,ƒ:,ƒ:,ƒ:,ƒ:,ƒ:,ƒ:,ƒ:,ƒ:,ƒ:,ƒ:,ƒ:,ƒ:,ƒ:,ƒ:,ƒ:,ƒ:,ƒ:,ﬁïÉıÂœ¯⁄¯⁄¯⁄¯⁄¯⁄¯⁄¯⁄¯⁄¯⁄¯⁄¯⁄¯⁄¯⁄¯⁄¯⁄¯⁄¯⁄¯⁄¯⁄¯⁄¯⁄¯⁄¯⁄¯⁄¯⁄¯⁄¯⁄¯⁄¯⁄¯⁄¯⁄¯⁄¯⁄¯⁄¯⁄¯⁄¯⁄¯⁄¯⁄¯⁄¯⁄¯⁄¯⁄¯⁄Õ ø 3S&J&J&J&J&J&J&J&J&J,N~àÑåÑåÑåÑåÑåÑåÑåÑåÑåÑåÑåÑåÑåÑåÑåÑåÑåÑåÑåÑåÑåÑåÑåÑåÑåÑåÑåÑåÑåÑåÑåÑåÑåÑåÑåÑåÑåÑåÑåÑåÑåÑåÑåÑåÑåÑåÑåÑåƒ:,ƒ:,ƒ:,ƒ:,ƒ:,ƒ:,ƒ:,ƒ:,ƒ:,ƒ:,ƒ:,ƒ:,ƒ:,ƒ:,ƒ:,ƒ:,ƒ:,ƒ:,ƒ:,ÿ~mÚŸƒ¯⁄¯⁄¯⁄¯⁄¯⁄¯⁄¯⁄¯⁄¯⁄¯⁄¯⁄¯⁄¯⁄¯⁄¯⁄¯⁄¯⁄¯⁄¯⁄¯⁄¯⁄¯⁄¯⁄¯⁄¯⁄¯⁄¯⁄¯⁄¯⁄¯⁄¯⁄¯⁄¯⁄¯⁄¯⁄¯⁄¯⁄¯⁄¯⁄¯⁄¯⁄¯⁄¯⁄¯⁄¯⁄ìòõ&J&J&J&J&J&J&J&J&J&J2RrÄÑåÑåÑåÑåÑåÑåÑåÑåÑåÑåÑåÑåÑåÑåÑåÑåÑåÑåÑåÑåÑåÑåÑåÑåÑåÑåÑåÑåÑåÑåÑåÑåÑåÑåÑåÑåÑåÑåÑåÑåÑåÑåÑåÑåÑåÑåÑåÑåÑåƒ:,ƒ:,ƒ:,ƒ:,ƒ:,ƒ:,ƒ:,ƒ:,ƒ:,ƒ:,ƒ:,ƒ:,ƒ:,ƒ:,ƒ:,ƒ:,ƒ:,—hXÓŒπ¯⁄¯⁄¯⁄¯⁄¯⁄¯⁄¯⁄¯⁄¯⁄¯⁄¯⁄¯⁄¯⁄¯⁄¯⁄¯⁄¯⁄¯⁄¯⁄¯⁄¯⁄¯⁄¯⁄¯⁄¯⁄¯⁄¯⁄¯⁄¯⁄¯⁄¯⁄¯⁄¯⁄¯⁄¯⁄¯⁄¯⁄¯⁄¯⁄¯⁄¯⁄¯⁄¯⁄¯⁄¯⁄Í„—Zew&J&J&J&J&J&J&J&J&J&J8V~àÑåÑåÑåÑåÑåÑåÑåÑåÑåÑåÑåÑåÑåÑåÑåÑåÑåÑåÑåÑåÑåÑåÑåÑåÑåÑåÑåÑåÑåÑåÑåÑåÑåÑåÑåÑåÑåÑåÑåÑåÑåÑåÑåÑåÑåÑåÑåÑåÑåÑåƒ:,ƒ:,ƒ:,ƒ:,ƒ:,ƒ:,ƒ:,ƒ:,ƒ:,ƒ:,ƒ:,ƒ:,ƒ:,ƒ:,ƒ:,—hXÎ√Ø¯⁄¯⁄¯⁄¯⁄¯⁄¯⁄¯⁄¯⁄¯⁄¯⁄¯⁄¯⁄¯⁄¯⁄¯⁄¯⁄¯⁄¯⁄¯⁄¯⁄¯⁄¯⁄¯⁄¯⁄¯⁄¯⁄¯⁄¯⁄¯⁄¯⁄¯⁄¯⁄¯⁄¯⁄¯⁄¯⁄¯⁄¯⁄¯⁄¯⁄¯⁄¯⁄¯⁄¯⁄¯⁄¯⁄∞±≠ 3S&J&J&J&J&J&J&J&J&J&JC_~àÑåÑåÑåÑåÑåÑåÑåÑåÑåÑåÑåÑåÑåÑåÑåÑåÑåÑåÑåÑåÑåÑåÑåÑåÑåÑåÑåÑåÑåÑåÑåÑåÑåÑåÑåÑåÑåÑåÑåÑåÑåÑåÑåÑåÑåÑåÑåÑåÑåÑåÑåƒ:,ƒ:,ƒ:,ƒ:,ƒ:,ƒ:,ƒ:,ƒ:,ƒ:,ƒ:,ƒ:,ƒ:,ƒ:,—hXÎ√Ø¯⁄¯⁄¯⁄¯⁄¯⁄¯⁄¯⁄¯⁄¯⁄¯⁄¯⁄¯⁄¯⁄¯⁄¯⁄¯⁄¯⁄¯⁄¯⁄¯⁄¯⁄¯⁄¯⁄¯⁄¯⁄¯⁄¯⁄¯⁄¯⁄¯⁄¯⁄¯⁄¯⁄¯⁄¯⁄¯⁄¯⁄¯⁄¯⁄¯⁄¯⁄¯⁄¯⁄¯⁄¯⁄¯⁄€◊»Zew&J&J&J&J&J&J&J&J&J&J&J[oÑåÑåÑåÑåÑåÑåÑåÑåÑåÑåÑåÑåÑåÑåÑåÑåÑåÑåÑåÑåÑåÑåÑåÑåÑåÑåÑåÑåÑåÑåÑåÑåÑåÑåÑåÑåÑåÑåÑåÑåÑåÑåÑåÑåÑåÑåÑåÑåÑåÑåÑåÑåÑåƒ:,ƒ:,ƒ:,ƒ:,ƒ:,ƒ:,ƒ:,ƒ:,ƒ:,ƒ:,ƒ:,—hXÎ√Ø¯⁄¯⁄¯⁄¯⁄¯⁄¯⁄¯⁄¯⁄¯⁄¯⁄¯⁄¯⁄¯⁄¯⁄¯⁄¯⁄¯⁄¯⁄¯⁄¯⁄¯⁄¯⁄¯⁄¯⁄¯⁄¯⁄¯⁄¯⁄¯⁄¯⁄¯⁄¯⁄¯⁄¯⁄¯⁄¯⁄¯⁄¯⁄¯⁄¯⁄¯⁄¯⁄¯⁄¯⁄¯⁄¯⁄Í„—Öãí 3S&J&J&J&J&J&J&J&J&J&J2RrÄÑåÑåÑåÑåÑåÑåÑåÑåÑåÑåÑåÑåÑåÑåÑåÑåÑåÑåÑåÑåÑåÑåÑåÑåÑåÑåÑåÑåÑåÑåÑåÑåÑåÑåÑåÑåÑåÑåÑåÑåÑåÑåÑåÑåÑåÑåÑåÑåÑåÑåÑåÑåÑåÑåƒ:,ƒ:,ƒ:,ƒ:,ƒ:,ƒ:,ƒ:,ƒ:,ƒ:,ÿ~mÚŸƒ¯⁄¯⁄¯⁄¯⁄¯⁄¯⁄¯⁄¯⁄¯⁄¯⁄¯⁄¯⁄¯⁄¯⁄¯⁄¯⁄¯⁄¯⁄¯⁄¯⁄¯⁄¯⁄¯⁄¯⁄¯⁄¯⁄¯⁄¯⁄¯⁄¯⁄¯⁄¯⁄¯⁄¯⁄¯⁄¯⁄¯⁄¯⁄¯⁄¯⁄¯⁄¯⁄¯⁄¯⁄¯⁄¯⁄¯⁄¢§§/?\&J&J&J&J&J&J&J&J&J&J&JOg~àÑåÑåÑåÑåÑåÑåÑåÑåÑåÑåÑåÑåÑåÑåÑåÑåÑåÑåÑåÑåÑåÑåÑåÑåÑåÑåÑåÑåÑåÑåÑåÑåÑåÑåÑåÑåÑåÑåÑåÑåÑåÑåÑåÑåÑåÑåÑåÑåÑåÑåÑåÑåÑåÑåÑåƒ:,ƒ:,ƒ:,ƒ:,ƒ:,ƒ:,ƒ:,ÿ~mÚŸƒ¯⁄¯⁄¯⁄¯⁄¯⁄¯⁄¯⁄¯⁄¯⁄¯⁄¯⁄¯⁄¯⁄¯⁄¯⁄¯⁄¯⁄¯⁄¯⁄¯⁄¯⁄¯⁄¯⁄¯⁄¯⁄¯⁄¯⁄¯⁄¯⁄¯⁄¯⁄¯⁄¯⁄¯⁄¯⁄¯⁄¯⁄¯⁄¯⁄¯⁄¯⁄¯⁄¯⁄¯⁄¯⁄¯⁄¯⁄¢§§/?\&J&J&J&J&J&J&J&J&J&J&J>[rÄÑåÑåÑåÑåÑåÑåÑåÑåÑåÑåÑåÑåÑåÑåÑåÑåÑåÑåÑåÑåÑåÑåÑåÑåÑåÑåÑåÑåÑåÑåÑåÑåÑåÑåÑåÑåÑåÑåÑåÑåÑåÑåÑåÑåÑåÑåÑåÑåÑåÑåÑåÑåÑåÑåÑåÑåÑåƒ:,ƒ:,ƒ:,ƒ:,ƒ:,ÿ~mÚŸƒ¯⁄¯⁄¯⁄¯⁄¯⁄¯⁄¯⁄¯⁄¯⁄¯⁄¯⁄¯⁄¯⁄¯⁄¯⁄¯⁄¯⁄¯⁄¯⁄¯⁄¯⁄¯⁄¯⁄¯⁄¯⁄¯⁄¯⁄¯⁄¯⁄¯⁄¯⁄¯⁄¯⁄¯⁄¯⁄¯⁄¯⁄¯⁄¯⁄¯⁄¯⁄¯⁄¯⁄¯⁄¯⁄¯⁄Í„—¢§§/?\&J&J&J&J&J&J&J&J&J&J&J2RasÑåÑåÑåÑåÑåÑåÑåÑåÑåÑåÑåÑåÑåÑåÑåÑåÑåÑåÑåÑåÑåÑåÑåÑåÑåÑåÑåÑåÑåÑåÑåÑåÑåÑåÑåÑåÑåÑåÑåÑåÑåÑåÑåÑåÑåÑåÑåÑåÑåÑåÑåÑåÑåÑåÑåÑåÑåÑåÑåƒ:,ƒ:,ƒ:,ÿ~mÚŸƒ¯⁄¯⁄¯⁄¯⁄¯⁄¯⁄¯⁄¯⁄¯⁄¯⁄¯⁄¯⁄¯⁄¯⁄¯⁄¯⁄¯⁄¯⁄¯⁄¯⁄¯⁄¯⁄¯⁄¯⁄¯⁄¯⁄¯⁄¯⁄¯⁄¯⁄¯⁄¯⁄¯⁄¯⁄¯⁄¯⁄¯⁄¯⁄¯⁄¯⁄¯⁄¯⁄¯⁄¯⁄¯⁄¯⁄€◊»Öãí 3S&J&J&J&J&J&J&J&J&J&J&J,NUk~àÑåÑåÑåÑåÑåÑåÑåÑåÑåÑåÑåÑåÑåÑåÑåÑåÑåÑåÑåÑåÑåÑåÑåÑåÑåÑåÑåÑåÑåÑåÑåÑåÑåÑåÑåÑåÑåÑåÑåÑåÑåÑåÑåÑåÑåÑåÑåÑåÑåÑåÑåÑåÑåÑåÑåÑåÑåÑåÑåÑåƒ:,‘sbÚŸƒ¯⁄¯⁄¯⁄¯⁄¯⁄¯⁄¯⁄¯⁄¯⁄¯⁄¯⁄¯⁄¯⁄¯⁄¯⁄¯⁄¯⁄¯⁄¯⁄¯⁄¯⁄¯⁄¯⁄¯⁄¯⁄¯⁄¯⁄¯⁄¯⁄¯⁄¯⁄¯⁄¯⁄¯⁄¯⁄¯⁄¯⁄¯⁄¯⁄¯⁄¯⁄¯⁄¯⁄¯⁄¯⁄¯⁄øæ∂hrÄ&J&J&J&J&J&J&J&J&J&J&J&J,NUk~àÑåÑåÑåÑåÑåÑåÑåÑåÑåÑåÑåÑåÑåÑåÑåÑåÑåÑåÑåÑåÑåÑåÑåÑåÑåÑåÑåÑåÑåÑåÑåÑåÑåÑåÑåÑåÑåÑåÑåÑåÑåÑåÑåÑåÑåÑåÑåÑåÑåÑåÑåÑåÑåÑåÑåÑåÑåÑåÑåÑåÑåÑåË∑§¯⁄¯⁄¯⁄¯⁄¯⁄¯⁄¯⁄¯⁄¯⁄¯⁄¯⁄¯⁄¯⁄¯⁄¯⁄¯⁄¯⁄¯⁄¯⁄¯⁄¯⁄¯⁄¯⁄¯⁄¯⁄¯⁄¯⁄¯⁄¯⁄¯⁄¯⁄¯⁄¯⁄¯⁄¯⁄¯⁄¯⁄¯⁄¯⁄¯⁄¯⁄¯⁄¯⁄¯⁄¯⁄Í„—ìòõ/?\&J&J&J&J&J&J&J&J&J&J&J&J2RUk~àÑåÑåÑåÑåÑåÑåÑåÑåÑåÑåÑåÑåÑåÑåÑåÑåÑåÑåÑåÑåÑåÑåÑåÑåÑåÑåÑåÑåÑåÑåÑåÑåÑåÑåÑåÑåÑåÑåÑåÑåÑåÑåÑåÑåÑåÑåÑåÑåÑåÑåÑåÑåÑåÑåÑåÑåÑåÑåÑåÑåÑåÑåÑåÑå¯⁄¯⁄¯⁄¯⁄¯⁄¯⁄¯⁄¯⁄¯⁄¯⁄¯⁄¯⁄¯⁄¯⁄¯⁄¯⁄¯⁄¯⁄¯⁄¯⁄¯⁄¯⁄¯⁄¯⁄¯⁄¯⁄¯⁄¯⁄¯⁄¯⁄¯⁄¯⁄¯⁄¯⁄¯⁄¯⁄¯⁄¯⁄¯⁄¯⁄¯⁄¯⁄¯⁄¯⁄∞±≠Zew&J&J&J&J&J&J&J&J&J&J&J&J&J2RasÑåÑåÑåÑåÑåÑåÑåÑåÑåÑåÑåÑåÑåÑåÑåÑåÑåÑåÑåÑåÑåÑåÑåÑåÑåÑåÑåÑåÑåÑåÑåÑåÑåÑåÑåÑåÑåÑåÑåÑåÑåÑåÑåÑåÑåÑåÑåÑåÑåÑåÑåÑåÑåÑåÑåÑåÑåÑåÑåÑåÑåÑåÑåÑåÑåÑåÑå¯⁄¯⁄¯⁄¯⁄¯⁄¯⁄¯⁄¯⁄¯⁄¯⁄¯⁄¯⁄¯⁄¯⁄¯⁄¯⁄¯⁄¯⁄¯⁄¯⁄¯⁄¯⁄¯⁄¯⁄¯⁄¯⁄¯⁄¯⁄¯⁄¯⁄¯⁄¯⁄¯⁄¯⁄¯⁄¯⁄¯⁄¯⁄¯⁄¯⁄¯⁄∞±≠hrÄ 3S&J&J&J&J&J&J&J&J&J&J&J&J&JIcm|ÑåÑåÑåÑåÑåÑåÑåÑåÑåÑåÑåÑåÑåÑåÑåÑåÑåÑåÑåÑåÑåÑåÑåÑåÑåÑåÑåÑåÑåÑåÑåÑåÑåÑåÑåÑåÑåÑåÑåÑåÑåÑåÑåÑåÑåÑåÑåÑåÑåÑåÑåÑåÑåÑåÑåÑåÑåÑåÑåÑåÑåÑåÑåÑåÑåÑåÑåÑåÑå¯⁄¯⁄¯⁄¯⁄¯⁄¯⁄¯⁄¯⁄¯⁄¯⁄¯⁄¯⁄¯⁄¯⁄¯⁄¯⁄¯⁄¯⁄¯⁄¯⁄¯⁄¯⁄¯⁄¯⁄¯⁄¯⁄¯⁄¯⁄¯⁄¯⁄¯⁄¯⁄¯⁄¯⁄¯⁄¯⁄¯⁄¯⁄∞±≠hrÄ 3S&J&J&J&J&J&J&J&J&J&J&J&J&J2RUkxÑÑåÑåÑåÑåÑåÑåÑåÑåÑåÑåÑåÑåÑåÑåÑåÑåÑåÑåÑåÑåÑåÑåÑåÑåÑåÑåÑåÑåÑåÑåÑåÑåÑåÑåÑåÑåÑåÑåÑåÑåÑåÑåÑåÑåÑåÑåÑåÑåÑåÑåÑåÑåÑåÑåÑåÑåÑåÑåÑåÑåÑåÑåÑåÑåÑåÑåÑåÑåÑåÑåÑå¯⁄¯⁄¯⁄¯⁄¯⁄¯⁄¯⁄¯⁄¯⁄¯⁄¯⁄¯⁄¯⁄¯⁄¯⁄¯⁄¯⁄¯⁄¯⁄¯⁄¯⁄¯⁄¯⁄¯⁄¯⁄¯⁄¯⁄¯⁄¯⁄¯⁄¯⁄¯⁄¯⁄¯⁄Í„—∞±≠hrÄ 3S&J&J&J&J&J&J&J&J&J&J&J&J&J&JIcgwÑåÑåÑåÑåÑåÑåÑåÑåÑåÑåÑåÑåÑåÑåÑåÑåÑåÑåÑåÑåÑåÑåÑåÑåÑåÑåÑåÑåÑåÑåÑåÑåÑåÑåÑåÑåÑåÑåÑåÑåÑåÑåÑåÑåÑåÑåÑåÑåÑåÑåÑåÑåÑåÑåÑåÑåÑåÑåÑåÑåÑåÑåÑåÑåÑåÑåÑåÑåÑåÑåÑåÑåÑåÑå¯⁄¯⁄¯⁄¯⁄¯⁄¯⁄¯⁄¯⁄¯⁄¯⁄¯⁄¯⁄¯⁄¯⁄¯⁄¯⁄¯⁄¯⁄¯⁄¯⁄¯⁄¯⁄¯⁄¯⁄¯⁄¯⁄¯⁄¯⁄¯⁄¯⁄¯⁄€◊»ìòõZew&J&J&J&J&J&J&J&J&J&J&J&J&J&J&JC_as~àÑåÑåÑåÑåÑåÑåÑåÑåÑåÑåÑåÑåÑåÑåÑåÑåÑåÑåÑåÑåÑåÑåÑåÑåÑåÑåÑåÑåÑåÑåÑåÑåÑåÑåÑåÑåÑåÑåÑåÑåÑåÑåÑåÑåÑåÑåÑåÑåÑåÑåÑåÑåÑåÑåÑåÑåÑåÑåÑåÑåÑåÑåÑåÑåÑåÑåÑåÑåÑåÑåÑåÑåÑåÑåÑåÑå¯⁄¯⁄¯⁄¯⁄¯⁄¯⁄¯⁄¯⁄¯⁄¯⁄¯⁄¯⁄¯⁄¯⁄¯⁄¯⁄¯⁄¯⁄¯⁄¯⁄¯⁄¯⁄¯⁄¯⁄¯⁄¯⁄¯⁄¯⁄∞±≠w~â/?\&J&J&J&J&J&J&J&J&J&J&J&J&J&J&J8V[oxÑÑåÑåÑåÑåÑåÑåÑåÑåÑåÑåÑåÑåÑåÑåÑåÑåÑåÑåÑåÑåÑåÑåÑåÑåÑåÑåÑåÑåÑåÑåÑåÑåÑåÑåÑåÑåÑåÑåÑåÑåÑåÑåÑåÑåÑåÑåÑåÑåÑåÑåÑåÑåÑåÑåÑåÑåÑåÑåÑåÑåÑåÑåÑåÑåÑåÑåÑåÑåÑåÑåÑåÑåÑåÑåÑåÑåÑåÑåÑå¯⁄¯⁄¯⁄¯⁄¯⁄¯⁄¯⁄¯⁄¯⁄¯⁄¯⁄¯⁄¯⁄¯⁄¯⁄¯⁄¯⁄¯⁄¯⁄¯⁄¯⁄¯⁄¯⁄¯⁄Õ øÖãíLYn&J&J&J&J&J&J&J&J&J&J&J&J&J&J&J&J>[[oxÑÑåÑåÑåÑåÑåÑåÑåÑåÑåÑåÑåÑåÑåÑåÑåÑåÑåÑåÑåÑåÑåÑåÑåÑåÑåÑåÑåÑåÑåÑåÑåÑåÑåÑåÑåÑåÑåÑåÑåÑåÑåÑåÑåÑåÑåÑåÑåÑåÑåÑåÑåÑåÑåÑåÑåÑåÑåÑåÑåÑåÑåÑåÑåÑåÑåÑåÑåÑåÑåÑåÑåÑåÑåÑåÑåÑåÑåÑåÑåÑåÑåÑå¯⁄¯⁄¯⁄¯⁄¯⁄¯⁄¯⁄¯⁄¯⁄¯⁄¯⁄¯⁄¯⁄¯⁄¯⁄¯⁄¯⁄¯⁄¯⁄¯⁄Õ øìòõZew 3S&J&J&J&J&J&J&J&J&J&J&J&J&J&J&J&JC_as~àÑåÑåÑåÑåÑåÑåÑåÑåÑåÑåÑåÑåÑåÑåÑåÑåÑåÑåÑåÑåÑåÑåÑåÑåÑåÑåÑåÑåÑåÑåÑåÑåÑåÑåÑåÑåÑåÑåÑåÑåÑåÑåÑåÑåÑåÑåÑåÑåÑåÑåÑåÑåÑåÑåÑåÑåÑåÑåÑåÑåÑåÑåÑåÑåÑåÑåÑåÑåÑåÑåÑåÑåÑåÑåÑåÑåÑåÑåÑåÑåÑåÑåÑåÑåÑå¯⁄¯⁄¯⁄¯⁄¯⁄¯⁄¯⁄¯⁄¯⁄¯⁄¯⁄¯⁄¯⁄¯⁄¯⁄¯⁄øæ∂ÖãíLYn 3S&J&J&J&J&J&J&J&J&J&J&J&J&J&J&J&J2RIcgwÑåÑåÑåÑåÑåÑåÑåÑåÑåÑåÑåÑåÑåÑåÑåÑåÑåÑåÑåÑåÑåÑåÑåÑåÑåÑåÑåÑåÑåÑåÑåÑåÑåÑåÑåÑåÑåÑåÑåÑåÑåÑåÑåÑåÑåÑåÑåÑåÑåÑåÑåÑåÑåÑåÑåÑåÑåÑåÑåÑåÑåÑåÑåÑåÑåÑåÑåÑåÑåÑåÑåÑåÑåÑåÑåÑåÑåÑåÑåÑåÑåÑåÑåÑåÑåÑåÑåÑåÑå¯⁄¯⁄¯⁄¯⁄¯⁄¯⁄¯⁄¯⁄¯⁄¯⁄¯⁄Í„—∞±≠w~âLYn&J&J&J&J&J&J&J&J&J&J&J&J&J&J&J&J&J&J>[[orÄÑåÑåÑåÑåÑåÑåÑåÑåÑåÑåÑåÑåÑåÑåÑåÑåÑåÑåÑåÑåÑåÑåÑåÑåÑåÑåÑåÑåÑåÑåÑåÑåÑåÑåÑåÑåÑåÑåÑåÑåÑåÑåÑåÑåÑåÑåÑåÑåÑåÑåÑåÑåÑåÑåÑåÑåÑåÑåÑåÑåÑåÑåÑåÑåÑåÑåÑåÑåÑåÑåÑåÑåÑåÑåÑåÑåÑåÑåÑåÑåÑåÑåÑåÑåÑåÑåÑåÑåÑåÑåÑåÑå¯⁄¯⁄¯⁄¯⁄¯⁄¯⁄¯⁄Õ øìòõhrÄ/?\&J&J&J&J&J&J&J&J&J&J&J&J&J&J&J&J&J&J2RIcgw~àÑåÑåÑåÑåÑåÑåÑåÑåÑåÑåÑåÑåÑåÑåÑåÑåÑåÑåÑåÑåÑåÑåÑåÑåÑåÑåÑåÑåÑåÑåÑåÑåÑåÑåÑåÑåÑåÑåÑåÑåÑåÑåÑåÑåÑåÑåÑåÑåÑåÑåÑåÑåÑåÑåÑåÑåÑåÑåÑåÑåÑåÑåÑåÑåÑåÑåÑåÑåÑåÑåÑåÑåÑåÑåÑåÑåÑåÑåÑåÑåÑåÑåÑåÑåÑåÑåÑåÑåÑåÑåÑåÑåÑåÑåÑå¯⁄¯⁄€◊»∞±≠w~âLYn&J&J&J&J&J&J&J&J&J&J&J&J&J&J&J&J&J&J&J&J>[[orÄÑåÑåÑåÑåÑåÑåÑåÑåÑåÑåÑåÑåÑåÑåÑåÑåÑåÑåÑåÑåÑåÑåÑåÑåÑåÑåÑåÑåÑåÑåÑåÑåÑåÑåÑåÑåÑåÑåÑåÑåÑåÑåÑåÑåÑåÑåÑåÑåÑåÑåÑåÑåÑåÑåÑåÑåÑåÑåÑåÑåÑåÑåÑåÑåÑåÑåÑåÑåÑåÑåÑåÑåÑåÑåÑåÑåÑåÑåÑåÑåÑåÑåÑåÑåÑåÑåÑåÑåÑåÑåÑåÑåÑåÑåÑåÑåÑåÑåÑåhrÄ/?\&J&J&J&J&J&J&J&J&J&J&J&J&J&J&J&J>[>[>[>[>[>[Icgwm|m|m|m|m|m|m|~àÑåÑåÑåÑåÑåÑåÑåÑåÑåÑåÑåÑåÑåÑåÑåÑåÑåÑåÑåÑåÑåÑåÑåÑåÑåÑåÑåÑåÑåÑåÑåÑåÑåÑåÑåÑåÑåÑåÑåÑåÑåÑåÑåÑåÑåÑåÑåÑåÑåÑåÑåÑåÑåÑåÑåÑåÑåÑåÑåÑåÑåÑåÑåÑåÑåÑåÑåÑåÑåÑåÑåÑåÑåÑåÑåÑåÑåÑåÑåÑåÑåÑåÑåÑåÑåÑåÑåÑåÑåÑåÑåÑåÑåÑå&J&J&J&J&J&J&J&J&J&J&J&J&J&J&J&J&J&J&J&J&J&J&J&J&J&J&J&J&J&J&J&J&J&J&J&J&J&J&J&J&J&J&J,N>[>[>[>[>[>[>[>[IcUkUkUkUkUkUkUkgwm|m|m|m|m|m|xÑÑåÑåÑåÑåÑåÑåÑåÑåÑåÑåÑåÑåÑåÑåÑåÑåÑåÑåÑåÑåÑåÑåÑåÑåÑåÑåÑåÑåÑåÑåÑåÑåÑåÑåÑåÑåÑåÑåÑåÑåÑåÑåÑåÑåÑåÑåÑåÑåÑåÑåÑåÑåÑåÑåÑåÑåÑåÑåÑåÑå&J&J&J&J&J&J&J&J&J&J&J&J&J&J&J&J&J&J&J&J&J&J&J&J&J&J&J&J&J&J&J&J&J&J&J&J&J&J&J&J&J&J&J&J&J&J&J&J&J&J&J&J&J&J&J&J&J&J&J&J&J&J&J&J&J&J&J&J&J&J&J&J&J&J8V>[>[>[>[>[IcUkUkUkUkUk[om|m|m|m|m|xÑÑåÑåÑåÑåÑåÑåÑåÑåÑåÑåÑåÑåÑåÑåÑåÑåÑåÑåÑåÑåÑåÑåÑåÑåÑåÑåÑåÑåÑåÑåÑåÑåÑåÑåÑå&J&J&J&J&J&J&J&J&J&J&J&J&J&J&J&J&J&J&J&J&J&J&J&J&J&J&J&J&J&J&J&J&J&J&J&J&J&J&J&J&J&J&J&J&J&J&J&J&J&J&J&J&J&J&J&J&J&J&J&J&J&J&J&J&J&J&J&J&J&J&J&J&J&J&J&J&J&J&J&J&J&J&J&J&J&J&J&J&J&J&J&J&J&J&J&J&J&J2R>[>[>[>[>[OgUkUkUkUk[om|m|m|m|m|xÑÑåÑåÑåÑåÑåÑåÑåÑåÑåÑåÑåÑå≥è>≥è>≥è>≥è>≥è>≥è>≥è>ò~@}lB}lB}lB}lB}lB}lB}lB}lB}lB}lB}lB}lB}lB}lB}lB}lB}lB}lB}lB}lB}lB}lB}lBpcCHIFHIFHIFHIFHIFHIFHIFHIFHIFHIFHIFHIF:@G&J&J&J&J&J&J&J&J&J&J&J&J&J&J&J&J&J&J&J&J&J&J&J&J&J&J&J&J&J&J&J&J&J&J&J&J&J&J&J&J&J&J&J&J&J&J&J&J&J&J&J&J&J&J&J&J&J&J&J&J&J&J&J&J&J&J&J&J&J&J&J&J&J&J&J&J>[>[>[>[>[C_UkË≤:Ë≤:Ë≤:Ë≤:Ë≤:Ë≤:Ë≤:Ë≤:Ë≤:Ë≤:Ë≤:Ë≤:Ë≤:Ë≤:Ë≤:Ë≤:Ë≤:Ë≤:Ë≤:Ë≤:Ë≤:Ë≤:Ë≤:Ë≤:Ë≤:Ë≤:Ë≤:Ë≤:Ë≤:Ë≤:Ë≤:Ë≤:Ë≤:Ë≤:Ë≤:Ë≤:Ë≤:Ë≤:Ë≤:Ë≤:Ë≤:Ë≤:Ë≤:Ë≤:Ë≤:Ë≤:Ë≤:Ë≤:Ë≤:Ë≤:Ë≤:Ë≤:Ë≤:Ë≤:Ë≤:¿ò=≥è>≥è>≥è>≥è>≥è>≥è>≥è>≥è>ò~@}lB}lB}lB}lB}lB}lB}lB}lBHIFHIFHIFHIFHIFHIFHIF:@G&J&J&J&J&J&J&J&J&J&J&J&J&J&J&J&J&J&J&J&J&J&J&J&J&J&J&J&J&J&J&J&J&J&J&J&J&J&J&J&J&J&J&J&J&J&J&JË≤:Ë≤:Ë≤:Ë≤:Ë≤:Ë≤:Ë≤:Ë≤:Ë≤:Ë≤:Ë≤:Ë≤:Ë≤:Ë≤:Ë≤:Ë≤:Ë≤:Ë≤:Ë≤:Ë≤:Ë≤:Ë≤:Ë≤:Ë≤:Ë≤:Ë≤:Ë≤:Ë≤:Ë≤:Ë≤:Ë≤:Ë≤:Ë≤:Ë≤:Ë≤:Ë≤:Ë≤:Ë≤:Ë≤:Ë≤:Ë≤:Ë≤:Ë≤:Ë≤:Ë≤:Ë≤:Ë≤:Ë≤:Ë≤:Ë≤:Ë≤:Ë≤:Ë≤:Ë≤:Ë≤:Ë≤:Ë≤:Ë≤:Ë≤:Ë≤:Ë≤:Ë≤:Ë≤:Ë≤:Ë≤:Ë≤:Ë≤:Ë≤:Ë≤:Ë≤:Ë≤:Ë≤:Ë≤:Ë≤:Ë≤:Ë≤:Ë≤:Ë≤:Ë≤:Ë≤:Ë≤:Ë≤:Ë≤:Ë≤:Ë≤:Ë≤:Ë≤:Ë≤:¿ò=≥è>≥è>≥è>≥è>≥è>≥è>ò~@}lB}lB}lB}lB}lB}lBpcCHIFHIFHIFHIFHIFHIF:@G&J&J&J&J&J&J&J&J&J&J&J&J&J&J&J&J&J&JË≤:Ë≤:Ë≤:Ë≤:Ë≤:Ë≤:Ë≤:Ë≤:Ë≤:Ë≤:Ë≤:Ë≤:Ë≤:Ë≤:Ë≤:Ë≤:Ë≤:Ë≤:Ë≤:Ë≤:Ë≤:Ë≤:Ë≤:Ë≤:Ë≤:Ë≤:Ë≤:Ë≤:Ë≤:Ë≤:Ë≤:Ë≤:Ë≤:Ë≤:Ë≤:Ë≤:Ë≤:Ë≤:Ë≤:Ë≤:Ë≤:Ë≤:Ë≤:Ë≤:Ë≤:Ë≤:Ë≤:Ë≤:Ë≤:Ë≤:Ë≤:Ë≤:Ë≤:Ë≤:Ë≤:Ë≤:Ë≤:Ë≤:Ë≤:Ë≤:Ë≤:Ë≤:Ë≤:Ë≤:Ë≤:Ë≤:Ë≤:Ë≤:Ë≤:Ë≤:Ë≤:Ë≤:Ë≤:Ë≤:Ë≤:Ë≤:Ë≤:Ë≤:Ë≤:Ë≤:Ë≤:Ë≤:Ë≤:Ë≤:Ë≤:Ë≤:Ë≤:Ë≤:Ë≤:Ë≤:Ë≤:Ë≤:Ë≤:Ë≤:Ë≤:Ë≤:Ë≤:Ë≤:Ë≤:Ë≤:Ë≤:Ë≤:Ë≤:Ë≤:Ë≤:Ë≤:Ë≤:Ë≤:Ë≤:Ë≤:Ë≤:Ë≤:Ë≤:Ë≤:Ë≤:Ë≤:Õ°<≥è>≥è>≥è>≥è>≥è>≥è>ò~@}lB}lB}lB}lBË≤:Ë≤:Ë≤:Ë≤:Ë≤:Ë≤:Ë≤:Ë≤:Ë≤:Ë≤:Ë≤:Ë≤:Ë≤:Ë≤:Ë≤:Ë≤:Ë≤:Ë≤:Ë≤:Ë≤:Ë≤:Ë≤:Ë≤:Ë≤:Ë≤:Ë≤:Ë≤:Ë≤:Ë≤:Ë≤:Ë≤:Ë≤:Ë≤:Ë≤:Ë≤:Ë≤:Ë≤:Ë≤:Ë≤:Ë≤:Ë≤:Ë≤:Ë≤:Ë≤:Ë≤:Ë≤:Ë≤:Ë≤:Ë≤:Ë≤:Ë≤:Ë≤:Ë≤:Ë≤:Ë≤:Ë≤:Ë≤:Ë≤:Ë≤:Ë≤:Ë≤:Ë≤:Ë≤:Ë≤:Ë≤:Ë≤:Ë≤:Ë≤:Ë≤:Ë≤:Ë≤:Ë≤:Ë≤:Ë≤:Ë≤:Ë≤:Ë≤:Ë≤:Ë≤:Ë≤:Ë≤:Ë≤:Ë≤:Ë≤:Ë≤:Ë≤:Ë≤:Ë≤:Ë≤:Ë≤:Ë≤:Ë≤:Ë≤:Ë≤:Ë≤:Ë≤:Ë≤:Ë≤:Ë≤:Ë≤:Ë≤:Ë≤:Ë≤:Ë≤:Ë≤:Ë≤:Ë≤:Ë≤:Ë≤:Ë≤:Ë≤:Ë≤:Ë≤:Ë≤:Ë≤:Ë≤:Ë≤:Ë≤:Ë≤:Ë≤:Ë≤:Ë≤:Ë≤:Ë≤:Ë≤:Ë≤:Ë≤:Ë≤:Ë≤:Ë≤:Ë≤:Ë≤:Ë≤:Ë≤:Ë≤:Ë≤:Ë≤:Ë≤:Ë≤:Ë≤:Ë≤:Ë≤:Ë≤:Ë≤:Ë≤:Ë≤:Ë≤:Ë≤:Ë≤:Ë≤:Ë≤:Ë≤:Ë≤:Ë≤:Ë≤:Ë≤:Ë≤:Ë≤:Ë≤:Ë≤:Ë≤:Ë≤:Ë≤:Ë≤:Ë≤:Ë≤:Ë≤:Ë≤:Ë≤:Ë≤:Ë≤:Ë≤:Ë≤:Ë≤:Ë≤:Ë≤:Ë≤:Ë≤:Ë≤:Ë≤:Ë≤:Ë≤:Ë≤:Ë≤:Ë≤:Ë≤:Ë≤:Ë≤:Ë≤:Ë≤:Ë≤:Ë≤:Ë≤:Ë≤:Ë≤:Ë≤:Ë≤:Ë≤:Ë≤:Ë≤:Ë≤:Ë≤:Ë≤:Ë≤:Ë≤:Ë≤:Ë≤:Ë≤:Ë≤:Ë≤:Ë≤:Ë≤:Ë≤:Ë≤:Ë≤:Ë≤:Ë≤:Ë≤:Ë≤:Ë≤:Ë≤:Ë≤:Ë≤:Ë≤:Ë≤:Ë≤:Ë≤:Ë≤:Ë≤:Ë≤:Ë≤:Ë≤:Ë≤:Ë≤:Ë≤:Ë≤:Ë≤:Ë≤:Ë≤:Ë≤:Ë≤:Ë≤:Ë≤:Ë≤:Ë≤:Ë≤:Ë≤:Ë≤:Ë≤:Ë≤:Ë≤:Ë≤:Ë≤:Ë≤:Ë≤:Ë≤:Ë≤:Ë≤:Ë≤:Ë≤:Ë≤:Ë≤:Ë≤:Ë≤:Ë≤:Ë≤:Ë≤:Ë≤:Ë≤:Ë≤:Ë≤:Ë≤:Ë≤:Ë≤:Ë≤:Ë≤:Ë≤:Ë≤:Ë≤:Ë≤:Ë≤:Ë≤:Ë≤:Ë≤:Ë≤:Ë≤:Ë≤:Ë≤:Ë≤:Ë≤:Ë≤:Ë≤:Ë≤:Ë≤:Ë≤:Ë≤:Ë≤:Ë≤:Ë≤:Ë≤:Ë≤:Ë≤:Ë≤:Ë≤:Ë≤:Ë≤:Ë≤:Ë≤:Ë≤:Ë≤:Ë≤:Ë≤:Ë≤:Ë≤:Ë≤:Ë≤:Ë≤:Ë≤:Ë≤:Ë≤:Ë≤:Ë≤:Ë≤:Ë≤:Ë≤:Ë≤:Ë≤:Ë≤:Ë≤:Ë≤:Ë≤:Ë≤:Ë≤:Ë≤:Ë≤:Ë≤:Ë≤:Ë≤:Ë≤:Ë≤:Ë≤:Ë≤:Ë≤:Ë≤:Ë≤:Ë≤:Ë≤:Ë≤:Ë≤:Ë≤:Ë≤:Ë≤:Ë≤:Ë≤:Ë≤:Ë≤:Ë≤:Ë≤:Ë≤:Ë≤:Ë≤:Ë≤:Ë≤:Ë≤:Ë≤:Ë≤:Ë≤:Ë≤:Ë≤:Ë≤:Ë≤:Ë≤:Ë≤:Ë≤:Ë≤:Ë≤:Ë≤:Ë≤:Ë≤:Ë≤:Ë≤:Ë≤:Ë≤:Ë≤:Ë≤:Ë≤:Ë≤:Ë≤:Ë≤:Ë≤:Ë≤:Ë≤:Ë≤:Ë≤:Ë≤:Ë≤:Ë≤:Ë≤:Ë≤:Ë≤:Ë≤:Ë≤:Ë≤:Ë≤:Ë≤:Ë≤:Ë≤:Ë≤:Ë≤:Ë≤:Ë≤:Ë≤:Ë≤:Ë≤:Ë≤:Ë≤:Ë≤:Ë≤:Ë≤:Ë≤:Ë≤:Ë≤:Ë≤:Ë≤:Ë≤:Ë≤:Ë≤:Ë≤:Ë≤:Ë≤:Ë≤:Ë≤:Ë≤:Ë≤:Ë≤:Ë≤:Ë≤:Ë≤:Ë≤:Ë≤:Ë≤:Ë≤:Ë≤:Ë≤:Ë≤:Ë≤:Ë≤:Ë≤:Ë≤:Ë≤:Ë≤:Ë≤:Ë≤:Ë≤:Ë≤:Ë≤:Ë≤:Ë≤:Ë≤:Ë≤:Ë≤:Ë≤:Ë≤:Ë≤:Ë≤:Ë≤:Ë≤:Ë≤:Ë≤:Ë≤:Ë≤:Ë≤:Ë≤:Ë≤:Ë≤:Ë≤:Ë≤:Ë≤:Ë≤:Ë≤:Ë≤:Ë≤:Ë≤:Ë≤:Ë≤:Ë≤:Ë≤:Ë≤:Ë≤:Ë≤:Ë≤:Ë≤:Ë≤:Ë≤:Ë≤:Ë≤:Ë≤:Ë≤:Ë≤:Ë≤:Ë≤:Ë≤:Ë≤:Ë≤:Ë≤:Ë≤:Ë≤:Ë≤:Ë≤:Ë≤:Ë≤:Ë≤:Ë≤:Ë≤:Ë≤:Ë≤:Ë≤:Ë≤:Ë≤:Ë≤:Ë≤:Ë≤:Ë≤:Ë≤:Ë≤:Ë≤:Ë≤:Ë≤:Ë≤:Ë≤:Ë≤:Ë≤:Ë≤:Ë≤:Ë≤:Ë≤:Ë≤:Ë≤:Ë≤:Ë≤:Ë≤:Ë≤:Ë≤:Ë≤:Ë≤:Ë≤:Ë≤:Ë≤:Ë≤:Ë≤:Ë≤:Ë≤:Ë≤:Ë≤:Ë≤:Ë≤:Ë≤:Ë≤:Ë≤:Ë≤:Ë≤:Ë≤:Ë≤:Ë≤:Ë≤:Ë≤:Ë≤:Ë≤:Ë≤:Ë≤:Ë≤:Ë≤:Ë≤:Ë≤:Ë≤:Ë≤:Ë≤:Ë≤:Ë≤:Ë≤:Ë≤:Ë≤:Ë≤:Ë≤:Ë≤:Ë≤:Ë≤:Ë≤:Ë≤:Ë≤:Ë≤:Ë≤:Ë≤:Ë≤:Ë≤:Ë≤:Ë≤:Ë≤:Ë≤:Ë≤:Ë≤:Ë≤:Ë≤:Ë≤:Ë≤:Ë≤:Ë≤:Ë≤:Ë≤:Ë≤:Ë≤:Ë≤:Ë≤:Ë≤:Ë≤:Ë≤:Ë≤:Ë≤:Ë≤:Ë≤:Ë≤:Ë≤:Ë≤:Ë≤:Ë≤:Ë≤:Ë≤:Ë≤:Ë≤:Ë≤:Ë≤:Ë≤:Ë≤:Ë≤:Ë≤:Ë≤:Ë≤:Ë≤:Ë≤:Ë≤:Ë≤:Ë≤:Ë≤:Ë≤:Ë≤:Ë≤:Ë≤:Ë≤:Ë≤:Ë≤:Ë≤:Ë≤:Ë≤:Ë≤:Ë≤:Ë≤:Ë≤:Ë≤:Ë≤:Ë≤:Ë≤:Ë≤:Ë≤:Ë≤:Ë≤:Ë≤:Ë≤:Ë≤:Ë≤:Ë≤:Ë≤:Ë≤:Ë≤:Ë≤:Ë≤:Ë≤:Ë≤:Ë≤:Ë≤:Ë≤:Ë≤:Ë≤:Ë≤:Ë≤:Ë≤:Ë≤:Ë≤:Ë≤:Ë≤:Ë≤:Ë≤:Ë≤:Ë≤:Ë≤:Ë≤:Ë≤:Ë≤:Ë≤:Ë≤:Ë≤:Ë≤:Ë≤:Ë≤:Ë≤:Ë≤:Ë≤:Ë≤:Ë≤:Ë≤:Ë≤:Ë≤:Ë≤:Ë≤:Ë≤:Ë≤:Ë≤:Ë≤:Ë≤:Ë≤:Ë≤:Ë≤:Ë≤:Ë≤:Ë≤:Ë≤:Ë≤:Ë≤:Ë≤:Ë≤:Ë≤:Ë≤:Ë≤:Ë≤:Ë≤:Ë≤:Ë≤:Ë≤:Ë≤:Ë≤:Ë≤:Ë≤:Ë≤:Ë≤:Ë≤:Ë≤:Ë≤:Ë≤:Ë≤:Ë≤:Ë≤:Ë≤:Ë≤:Ë≤:Ë≤:Ë≤:Ë≤:Ë≤:Ë≤:Ë≤:Ë≤:Ë≤:Ë≤:Ë≤:Ë≤:Ë≤:Ë≤:Ë≤:Ë≤:Ë≤:Ë≤:Ë≤:Ë≤:Ë≤:Ë≤:Ë≤:Ë≤:Ë≤:Ë≤:Ë≤:Ë≤:Ë≤:Ë≤:Ë≤:Ë≤:Ë≤:Ë≤:Ë≤:Ë≤:Ë≤:Ë≤:Ë≤:Ë≤:Ë≤:Ë≤:Ë≤:Ë≤:Ë≤:Ë≤:Ë≤:Ë≤:Ë≤:Ë≤:Ë≤:Ë≤:Ë≤:Ë≤:Ë≤:Ë≤:Ë≤:Ë≤:Ë≤:Ë≤:Ë≤:Ë≤:Ë≤:Ë≤:Ë≤:Ë≤:Ë≤:Ë≤:Ë≤:Ë≤:Ë≤:Ë≤:Ë≤:Ë≤:Ë≤:Ë≤:Ë≤:Ë≤:Ë≤:Ë≤:Ë≤:Ë≤:Ë≤:Ë≤:Ë≤:Ë≤:Ë≤:Ë≤:Ë≤:Ë≤:Ë≤:Ë≤:Ë≤:Ë≤:Ë≤:Ë≤:Ë≤:Ë≤:Ë≤:Ë≤:Ë≤:Ë≤:Ë≤:Ë≤:Ë≤:Ë≤:Ë≤:Ë≤:Ë≤:Ë≤:Ë≤:Ë≤:Ë≤:Ë≤:Ë≤:Ë≤:Ë≤:Ë≤:Ë≤:Ë≤:Ë≤:Ë≤:Ë≤:Ë≤:Ë≤:Ë≤:Ë≤:Ë≤:Ë≤:Ë≤:Ë≤:Ë≤:Ë≤:Ë≤:Ë≤:Ë≤:Ë≤:Ë≤:Ë≤:Ë≤:Ë≤:Ë≤:Ë≤:Ë≤:Ë≤:Ë≤:Ë≤:Ë≤:Ë≤:Ë≤:Ë≤:Ë≤:Ë≤:Ë≤:Ë≤:Ë≤:Ë≤:Ë≤:Ë≤:Ë≤:Ë≤:Ë≤:Ë≤:Ë≤:Ë≤:Ë≤:Ë≤:Ë≤:Ë≤:Ë≤:Ë≤:Ë≤:Ë≤:Ë≤:Ë≤:Ë≤:Ë≤:Ë≤:Ë≤:Ë≤:Ë≤:Ë≤:Ë≤:Ë≤:Ë≤:Ë≤:Ë≤:Ë≤:Ë≤:Ë≤:Ë≤:Ë≤:Ë≤:Ë≤:Ë≤:Ë≤:Ë≤:Ë≤:Ë≤:Ë≤:Ë≤:Ë≤:Ë≤:Ë≤:Ë≤:Ë≤:Ë≤:Ë≤:Ë≤:Ë≤:Ë≤:Ë≤:Ë≤:Ë≤:Ë≤:Ë≤:Ë≤:Ë≤:Ë≤:Ë≤:Ë≤:Ë≤:Ë≤:Ë≤:Ë≤:Ë≤:Ë≤:Ë≤:Ë≤:Ë≤:Ë≤:Ë≤:Ë≤:Ë≤:Ë≤:Ë≤:Ë≤:Ë≤:Ë≤:Ë≤:Ë≤:Ë≤:Ë≤:Ë≤:Ë≤:Ë≤:Ë≤:Ë≤:Ë≤:Ë≤:Ë≤:Ë≤:Ë≤:Ë≤:Ë≤:Ë≤:Ë≤:Ë≤:Ë≤:Ë≤:Ë≤:Ë≤:Ë≤:Ë≤:Ë≤:Ë≤:Ë≤:Ë≤:Ë≤:Ë≤:Ë≤:Ë≤:Ë≤:Ë≤:Ë≤:Ë≤:Ë≤:Ë≤:Ë≤:Ë≤:Ë≤:Ë≤:Ë≤:Ë≤:Ë≤:Ë≤:Ë≤:Ë≤:Ë≤:Ë≤:Ë≤:Ë≤:Ë≤:Ë≤:Ë≤:Ë≤:Ë≤:Ë≤:Ë≤:Ë≤:Ë≤:Ë≤:Ë≤:Ë≤:Ë≤:Ë≤:Ë≤:Ë≤:Ë≤:Ë≤:Ë≤:Ë≤:Ë≤:Ë≤:Ë≤:Ë≤:Ë≤:Ë≤:Ë≤:Ë≤:Ë≤:Ë≤:Ë≤:Ë≤:Ë≤:Ë≤:Ë≤:Ë≤:Ë≤:Ë≤:Ë≤:Ë≤:Ë≤:Ë≤:Ë≤:Ë≤:Ë≤:Ë≤:Ë≤:Ë≤:Ë≤:Ë≤:Ë≤:Ë≤:Ë≤:Ë≤:Ë≤:Ë≤:Ë≤:Ë≤:Ë≤:Ë≤:Ë≤:Ë≤:Ë≤:Ë≤:Ë≤:Ë≤:Ë≤:Ë≤:Ë≤:Ë≤:Ë≤:Ë≤:Ë≤:Ë≤:Ë≤:Ë≤:Ë≤:Ë≤:Ë≤:Ë≤:Ë≤:Ë≤:Ë≤:Ë≤:Ë≤:Ë≤:Ë≤:Ë≤:Ë≤:Ë≤:Ë≤:Ë≤:Ë≤:Ë≤:Ë≤:Ë≤:Ë≤:Ë≤:Ë≤:Ë≤:Ë≤:Ë≤:Ë≤:Ë≤:Ë≤:Ë≤:Ë≤:Ë≤:Ë≤:Ë≤:Ë≤:Ë≤:Ë≤:Ë≤:Ë≤:Ë≤:Ë≤:Ë≤:Ë≤:Ë≤:Ë≤:Ë≤:Ë≤:Ë≤:Ë≤:Ë≤:Ë≤:Ë≤:Ë≤:Ë≤:Ë≤:Ë≤:Ë≤:Ë≤:Ë≤:Ë≤:Ë≤:Ë≤:Ë≤:Ë≤:Ë≤:Ë≤:Ë≤:Ë≤:Ë≤:Ë≤:Ë≤:Ë≤:Ë≤:Ë≤:Ë≤:Ë≤:Ë≤:Ë≤:Ë≤:Ë≤:Ë≤:Ë≤:Ë≤:Ë≤:Ë≤:Ë≤:Ë≤:Ë≤:Ë≤:Ë≤:Ë≤:Ë≤:Ë≤:Ë≤:Ë≤:Ë≤:Ë≤:Ë≤:Ë≤:Ë≤:Ë≤:Ë≤:Ë≤:Ë≤:Ë≤:Ë≤:Ë≤:Ë≤:Ë≤:Ë≤:Ë≤:Ë≤:Ë≤:Ë≤:Ë≤:Ë≤:Ë≤:Ë≤:Ë≤:Ë≤:Ë≤:Ë≤:Ë≤:Ë≤:Ë≤:Ë≤:Ë≤:Ë≤:Ë≤:Ë≤:Ë≤:Ë≤:Ë≤:Ë≤:Ë≤:Ë≤:Ë≤:Ë≤:Ë≤:Ë≤:Ë≤:Ë≤:Ë≤:Ë≤:Ë≤:Ë≤:Ë≤:Ë≤:Ë≤:Ë≤:Ë≤:Ë≤:Ë≤:Ë≤:Ë≤:Ë≤:Ë≤:Ë≤:Ë≤:Ë≤:Ë≤:Ë≤:Ë≤:Ë≤:Ë≤:Ë≤:Ë≤:Ë≤:Ë≤:Ë≤:Ë≤:Ë≤:Ë≤:Ë≤:Ë≤:Ë≤:Ë≤:Ë≤:Ë≤:Ë≤:Ë≤:Ë≤:Ë≤:Ë≤:Ë≤:Ë≤:Ë≤:Ë≤:Ë≤:Ë≤:Ë≤:Ë≤:Ë≤:Ë≤:Ë≤:Ë≤:Ë≤:Ë≤:Ë≤:Ë≤:Ë≤:Ë≤:Ë≤:Ë≤:Ë≤:Ë≤:Ë≤:Ë≤:Ë≤:Ë≤:Ë≤:Ë≤:Ë≤:Ë≤:Ë≤:Ë≤:Ë≤:Ë≤:Ë≤:Ë≤:Ë≤:Ë≤:Ë≤:Ë≤:Ë≤:Ë≤:Ë≤:Ë≤:Ë≤:Ë≤:Ë≤:Ë≤:Ë≤:Ë≤:Ë≤:Ë≤:Ë≤:Ë≤:Ë≤:Ë≤:Ë≤:Ë≤:Ë≤:Ë≤:Ë≤:Ë≤:Ë≤:Ë≤:Ë≤:Ë≤:Ë≤:Ë≤:Ë≤:Ë≤:Ë≤:Ë≤:Ë≤:Ë≤:Ë≤:Ë≤:Ë≤:Ë≤:Ë≤:Ë≤:Ë≤:Ë≤:Ë≤:Ë≤:Ë≤:Ë≤:Ë≤:Ë≤:Ë≤:Ë≤:Ë≤:Ë≤:Ë≤:Ë≤:Ë≤:Ë≤:Ë≤:Ë≤:Ë≤:Ë≤:Ë≤:Ë≤:Ë≤:Ë≤:Ë≤:Ë≤:Ë≤:Ë≤:Ë≤:Ë≤:Ë≤:Ë≤:Ë≤:Ë≤:Ë≤:Ë≤:Ë≤:Ë≤:Ë≤:Ë≤:Ë≤:Ë≤:Ë≤:Ë≤:Ë≤:Ë≤:Ë≤:Ë≤:Ë≤:Ë≤:Ë≤:Ë≤:Ë≤:Ë≤:Ë≤:Ë≤:Ë≤:Ë≤:Ë≤:Ë≤:Ë≤:Ë≤:Ë≤:Ë≤:Ë≤:Ë≤:Ë≤:Ë≤:Ë≤:Ë≤:Ë≤:Ë≤:Ë≤:Ë≤:Ë≤:Ë≤:Ë≤:Ë≤:Ë≤:Ë≤:Ë≤:Ë≤:Ë≤:Ë≤:Ë≤:Ë≤:Ë≤:Ë≤:Ë≤:Ë≤:Ë≤:Ë≤:Ë≤:Ë≤:Ë≤:Ë≤:Ë≤:Ë≤:Ë≤:Ë≤:Ë≤:Ë≤:Ë≤:Ë≤:Ë≤:Ë≤:Ë≤:Ë≤:Ë≤:Ë≤:Ë≤:Ë≤:Ë≤:Ë≤:Ë≤:Ë≤:Ë≤:Ë≤:Ë≤:Ë≤:Ë≤:Ë≤:Ë≤:Ë≤:Ë≤:Ë≤:Ë≤:Ë≤:Ë≤:Ë≤:Ë≤:Ë≤:Ë≤:Ë≤:Ë≤:Ë≤:Ë≤:Ë≤:Ë≤:Ë≤:Ë≤:Ë≤:Ë≤:Ë≤:Ë≤:Ë≤:Ë≤:Ë≤:Ë≤:Ë≤:Ë≤:Ë≤:Ë≤:Ë≤:Ë≤:Ë≤:Ë≤:Ë≤:Ë≤:Ë≤:Ë≤:Ë≤:Ë≤:Ë≤:Ë≤:Ë≤:Ë≤:Ë≤:Ë≤:Ë≤:Ë≤:Ë≤:Ë≤:Ë≤:Ë≤:Ë≤:Ë≤:Ë≤:Ë≤:Ë≤:Ë≤:Ë≤:Ë≤:Ë≤:Ë≤:Ë≤:Ë≤:Ë≤:Ë≤:Ë≤:Ë≤:Ë≤:Ë≤:Ë≤:Ë≤:Ë≤:Ë≤:Ë≤:Ë≤:Ë≤:Ë≤:Ë≤:Ë≤:Ë≤:Ë≤:Ë≤:Ë≤:Ë≤:Ë≤:Ë≤:Ë≤:Ë≤:Ë≤:Ë≤:Ë≤:Ë≤:Ë≤:Ë≤:Ë≤:Ë≤:Ë≤:Ë≤:Ë≤:Ë≤:Ë≤:Ë≤:Ë≤:Ë≤:Ë≤:Ë≤:Ë≤:Ë≤:Ë≤:Ë≤:Ë≤:Ë≤:Ë≤:Ë≤:Ë≤:Ë≤:Ë≤:Ë≤:Ë≤:Ë≤:Ë≤:Ë≤:Ë≤:Ë≤:Ë≤:Ë≤:Ë≤:Ë≤:Ë≤:Ë≤:Ë≤:Ë≤:Ë≤:Ë≤:Ë≤:Ë≤:Ë≤:Ë≤:Ë≤:Ë≤:Ë≤:Ë≤:Ë≤:Ë≤:Ë≤:Ë≤:Ë≤:Ë≤:Ë≤:Ë≤:Ë≤:Ë≤:Ë≤:Ë≤:Ë≤:Ë≤: