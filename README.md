# Credit for the Stone Soup

A card game for the terminal. Five villagers add to one pot, and the soup is shared by how much
difference each cook's ingredients really made.
