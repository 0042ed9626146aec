Faculty,Award,Amount
Science,Lasers,500
Science,Optics,400
Arts,Opera,300
