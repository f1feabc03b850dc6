part of shelves
