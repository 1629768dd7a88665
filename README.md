# nearads
A search index for classified ads, which returns the nearest ads that have some words and lack others.

demo/main.stet is a program that uses it, to look for a bicycle in Recife.
