
3767050179 19716 30 2 6014
