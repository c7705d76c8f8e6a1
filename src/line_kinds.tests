test kind_of {
  "Refusal: no", :under_frame, :typed    => :code
  "Refusal: no", :after_frames, :typed   => :last_error
  "Refusal: no", :elsewhere, :typed      => :prose
  "ValueError: no", :under_frame, :typed => :code
  "ValueError:no", :after_frames, :typed => :stray_error
  "ValueError: no", :elsewhere, :typed   => :stray_error
  "Refusal", :after_frames, :logged      => :bare_error
  "Refusal", :after_frames, :scrap       => :prose
  "Refusal", :elsewhere, :typed          => :prose
}
