χΩ.Ϊ'YΏ―dΘζ.†{―ƒΪg·&U!£h±HέρήeΨ¶.Ξ