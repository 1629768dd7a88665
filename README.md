# nearads
A search index for classified ads, which returns the nearest ads that have some words and lack others.
