hihat |xxxx|xxxx|xxxx|xxx|
snare |.x.x|.x.x|.x.x|.x.x|
