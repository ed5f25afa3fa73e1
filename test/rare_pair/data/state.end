
2981770994 10012 19 2 5740
