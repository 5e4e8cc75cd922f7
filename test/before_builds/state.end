
1255938247 23039 13 3 18356
