a coffee stain
