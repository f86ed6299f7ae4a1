_©C <ëE+wìBGWt{ÂLQÍÄêþ#°tq›c~T