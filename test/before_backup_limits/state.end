
169644823 15417 26 2 9077
